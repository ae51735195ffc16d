// Which prefix rules the command finds by itself.
import server/scenarios { CommandResult }
import ./runner { run_on }

with scenarios

// A listing of bare addresses, which are separated by spaces here.
fn sheet_of(addresses: Str) -> Text { "address\n" + addresses.replace(" ", "\n") }

// An old listing with just the addresses that are paired.
fn sheet_for(pairs: [Str]) -> Text { sheet_of(pairs.map(pair => copy pair.cut(' ').0).join(" ")) }

test "two merged pages don't decide where the rest of their folder goes" {
  old_sheet = """
    address,text
    /services/boilers.html,combi boiler flue servicing gas certificate
    /services/radiators.html,radiator bleeding valves towel rail sludge
    /services/drains.html,blocked sewer jetting camera survey manhole
    /services/gutters.html,downpipe fascia leaves clearing ladder soffit
    /services/showers.html,enclosure mixer tray screen wetroom pump
    /services/taps.html,dripping washer cartridge spout basin lever
    """

  new_sheet = """
    address,text
    /heating/,combi boiler flue servicing gas certificate radiator bleeding valves towel rail sludge
    /drainage/,blocked sewer jetting camera survey manhole
    /guttering/,downpipe fascia leaves clearing ladder soffit
    /bathrooms/,enclosure mixer tray screen wetroom pump
    /repairs/,dripping washer cartridge spout basin lever
    """

  stdout = """
    6 old pages: 0 at the same address, 6 redirected by 6 rules, 0 unmatched.

    Rules (the first that fits applies):
      /services/boilers.html    -> /heating/
      /services/drains.html     -> /drainage/
      /services/gutters.html    -> /guttering/
      /services/radiators.html  -> /heating/
      /services/showers.html    -> /bathrooms/
      /services/taps.html       -> /repairs/

    """

  expect run_on(old_sheet, new_sheet) == CommandResult { stdout }
}

// Four pages, of which half were merged, and one more address that went to the same page.
fn team_pairs(fifth: Str) -> List<Text> {
  [
    "{fifth} /about/",
    "/team/ann /about/",
    "/team/bo /about/",
    "/team/jobs /careers/",
    "/team/visit /contact/",
  ]
}

test "three pages of five send their folder to one page" {
  stdout = """
    5 old pages: 0 at the same address, 5 redirected by 3 rules, 0 unmatched.

    Rules (the first that fits applies):
      /team/jobs   -> /careers/
      /team/visit  -> /contact/
      /team/*      -> /about/

    """

  pairs = team_pairs("/team/cy")
  new_sheet = sheet_of("/about/ /careers/ /contact/")
  expect run_on(sheet_for(pairs), new_sheet, pairs.join("\n")) == CommandResult { stdout }
}

test "a page's query doesn't turn half of a folder into most of it" {
  stdout = """
    5 old pages: 0 at the same address, 5 redirected by 5 rules, 0 unmatched.

    Rules (the first that fits applies):
      /team/ann?utm_source=mail  -> /about/
      /team/ann                  -> /about/
      /team/bo                   -> /about/
      /team/jobs                 -> /careers/
      /team/visit                -> /contact/

    """

  pairs = team_pairs("/team/ann?utm_source=mail")
  new_sheet = sheet_of("/about/ /careers/ /contact/")
  expect run_on(sheet_for(pairs), new_sheet, pairs.join("\n")) == CommandResult { stdout }
}

test "a page of the new site counts against merging its folder" {
  stdout = """
    5 old pages: 0 at the same address, 5 redirected by 5 rules, 0 unmatched.

    Rules (the first that fits applies):
      /team/ann    -> /about/
      /team/bo     -> /about/
      /team/cy     -> /about/
      /team/jobs   -> /careers/
      /team/visit  -> /contact/

    """

  pairs = team_pairs("/team/cy")
  new_sheet = sheet_of("/about/ /careers/ /contact/ /team/dee")
  expect run_on(sheet_for(pairs), new_sheet, pairs.join("\n")) == CommandResult { stdout }
}

test "a subfolder may be merged where its folder falls short" {
  pairs = [
    "/help/delivery /shipping/",
    "/help/faq/cards /questions/",
    "/help/faq/sizes /questions/",
    "/help/glossary /questions/",
    "/help/phone /contact/",
    "/help/refunds /returns/",
  ]

  stdout = """
    6 old pages: 0 at the same address, 6 redirected by 5 rules, 0 unmatched.

    Rules (the first that fits applies):
      /help/delivery  -> /shipping/
      /help/glossary  -> /questions/
      /help/phone     -> /contact/
      /help/refunds   -> /returns/
      /help/faq/*     -> /questions/

    """

  new_sheet = sheet_of("/contact/ /questions/ /returns/ /shipping/")
  expect run_on(sheet_for(pairs), new_sheet, pairs.join("\n")) == CommandResult { stdout }
}

test "pairs that keep their names make prefix rules, into a subfolder or to files" {
  pairs = [
    "/docs/a/ /docs/v1/a/",
    "/docs/b/ /docs/v1/b/",
    "/menu/lunch.html /files/lunch.pdf",
    "/menu/tea.html /files/tea.pdf",
    "/item.php?id=1 /café/",
  ]

  stdout = """
    # For Apache 2.4. Put these at the top of the site's .htaccess.
    RewriteEngine On

    RewriteCond %\{THE_REQUEST} ^\\S+\\s/item\\.php\\?id=1(?:&\\S*)?\\s
    RewriteRule ^ /caf\\%C3\\%A9/? [R=301,L,NE]

    RewriteCond %\{THE_REQUEST} ^\\S+\\s(?!/docs/v1/)/docs/((?:[^/?\\s\\x5c]+/)*[^/?\\s\\x5c]+)/(?:\\?\\S*)?\\s
    RewriteRule ^ /docs/v1/%1/ [R=301,L,NE]

    RewriteCond %\{THE_REQUEST} ^\\S+\\s/menu/((?:[^/?\\s\\x5c]+/)*[^/?\\s\\x5c]+)\\.html(?:\\?\\S*)?\\s
    RewriteRule ^ /files/%1.pdf [R=301,L,NE]

    """

  stderr = "5 old pages: 0 at the same address, 5 redirected by 3 rules, 0 unmatched.\n"
  new_sheet = sheet_of("/docs/v1/a/ /docs/v1/b/ /files/lunch.pdf /files/tea.pdf /café/")
  expect run_on(sheet_for(pairs), new_sheet, pairs.join("\n"), format: "apache")
    == CommandResult { stdout, stderr }
}
