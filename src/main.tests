// These tests run the real main on a simulated machine that holds the files in example/.
import csv
import server/scenarios { CommandResult, run_command, start_command, write_file }
import ./addresses
import ./command/runner { nginx_config, refused, run_on }

const old_listing: [u8] = embed "../example/old.jsonl"
const new_listing: [u8] = embed "../example/new.jsonl"
const pairings: [u8] = embed "../example/manual.txt"
const example_report: Str = embed "../example/report.txt"

fn with_example(scene: fn()) {
  scenarios.run(main, autostart: false, () => {
    write_file("old", old_listing)
    write_file("new", new_listing)
    write_file("manual", pairings)
    scene()
  })
}

test "the example's report" with scenarios {
  with_example(() => {
    expect run_command("old new --manual manual") == CommandResult { stdout: example_report }
  })
}

test "a rule for the whole site comes with a note, and a title can't disturb the terminal"
    with scenarios {
  with_example(() => {
    write_file("old", `{"address": "/gone", "title": "Sale\n\u001b[2J", "visits": 1200}`)
    write_file("manual", "/about.html /about/\n/contact.html /contact/\n/trade.html /trade/\n")
    lines = run_command("old new --manual manual").stdout.lines().map(line => copy line)
    expect lines[0] == "4 old pages: 0 at the same address, 3 redirected by 2 rules, 1 unmatched."
    expect lines[1].starts_with("Note: /*.html spans the whole site.")
    expect lines[8].starts_with("  1,200  /gone  Sale ") and not lines[8].contains("\u{1b}")
  })
}

test "the pairs are a spreadsheet with a row for each old page" with scenarios {
  with_example(() => {
    rows = csv.rows(run_command("old new --manual manual --format pairs").stdout, ',')
      .map(row => row.join(","))
    expect rows.size == 18
    expect rows[0].starts_with("old,new,verdict,visits,closest,")
    expect rows[1].starts_with("/,,same address,9100,")
    expect rows[2].starts_with("/blog/brewing-guide.html,/guides/brewing/,matched,2300,")
    expect rows[17].starts_with("/wholesale.html,/trade/,paired by hand,320,")
  })
}

test "a listing whose name ends in .csv is a spreadsheet" with scenarios {
  with_example(() => {
    write_file("old.CSV", "address,visits\n/,5\n")
    expect run_command("old.CSV new").stdout
      == "1 old page: 1 at the same address, 0 redirected by 0 rules, 0 unmatched.\n"
  })
}

test "a mistake in a file exits with 1, and prints no rules" with scenarios {
  with_example(() => {
    write_file("empty", "\n")
    write_file("bad", "\{\"address\": \"/\"}\n\{}\n")
    write_file("clash", "/contact/ /about/\n")
    expect run_command("old empty") == refused(1, "empty lists no pages")
    expect run_command("bad new") == refused(1, `bad, line 2: "address": is needed`)
    expect run_command("old new -m clash")
      == refused(1, "clash, line 1: /contact/ exists on the new site, so it can't be redirected")
  })
}

test "a wrong command line or a missing file exits with 2" with scenarios {
  with_example(() => {
    expect run_command("old gone") == refused(2, "gone: no such file or folder")
    expect run_command("old").exit_code == 2
    expect run_command("--help").stdout.contains("usage")
  })
}

test "a reader that goes away ends the tool with 141" with scenarios {
  with_example(() => {
    process = start_command("old new")
    process.close_output()
    expect process.wait_for_exit(1m) == 141
  })
}

test "two merged pages don't decide where the rest of their folder goes" with scenarios {
  old_sheet = """
    address,text
    /services/boilers.html,combi boiler flue servicing gas certificate
    /services/radiators.html,radiator bleeding valves towel rail sludge
    /services/drains.html,blocked sewer jetting camera survey manhole
    /services/gutters.html,downpipe fascia leaves clearing ladder soffit
    /services/showers.html,enclosure mixer tray screen wetroom pump
    /services/taps.html,dripping washer cartridge spout basin lever
    """

  new_sheet = """
    address,text
    /heating/,combi boiler flue servicing gas certificate radiator bleeding valves towel rail sludge
    /drainage/,blocked sewer jetting camera survey manhole
    /guttering/,downpipe fascia leaves clearing ladder soffit
    /bathrooms/,enclosure mixer tray screen wetroom pump
    /repairs/,dripping washer cartridge spout basin lever
    """

  stdout = """
    6 old pages: 0 at the same address, 6 redirected by 6 rules, 0 unmatched.

    Rules (the first that fits applies):
      /services/boilers.html    -> /heating/
      /services/drains.html     -> /drainage/
      /services/gutters.html    -> /guttering/
      /services/radiators.html  -> /heating/
      /services/showers.html    -> /bathrooms/
      /services/taps.html       -> /repairs/

    """

  expect run_on(old_sheet, new_sheet) == CommandResult { stdout }
}

// A listing of bare addresses, which are separated by spaces here.
fn sheet_of(addresses: Str) -> Text { "address\n" + addresses.replace(" ", "\n") }

// An old listing with just the addresses that are paired.
fn sheet_for(pairs: [Str]) -> Text { sheet_of(pairs.map(pair => copy pair.cut(' ').0).join(" ")) }

// Four pages, of which half were merged, and one more address that went to the same page.
fn team_pairs(fifth: Str) -> List<Text> {
  [
    "{fifth} /about/",
    "/team/ann /about/",
    "/team/bo /about/",
    "/team/jobs /careers/",
    "/team/visit /contact/",
  ]
}

test "three pages of five send their folder to one page" with scenarios {
  stdout = """
    5 old pages: 0 at the same address, 5 redirected by 3 rules, 0 unmatched.

    Rules (the first that fits applies):
      /team/jobs   -> /careers/
      /team/visit  -> /contact/
      /team/*      -> /about/

    """

  pairs = team_pairs("/team/cy")
  new_sheet = sheet_of("/about/ /careers/ /contact/")
  expect run_on(sheet_for(pairs), new_sheet, pairs.join("\n")) == CommandResult { stdout }
}

test "a page's query doesn't turn half of a folder into most of it" with scenarios {
  stdout = """
    5 old pages: 0 at the same address, 5 redirected by 5 rules, 0 unmatched.

    Rules (the first that fits applies):
      /team/ann?utm_source=mail  -> /about/
      /team/ann                  -> /about/
      /team/bo                   -> /about/
      /team/jobs                 -> /careers/
      /team/visit                -> /contact/

    """

  pairs = team_pairs("/team/ann?utm_source=mail")
  new_sheet = sheet_of("/about/ /careers/ /contact/")
  expect run_on(sheet_for(pairs), new_sheet, pairs.join("\n")) == CommandResult { stdout }
}

test "a page of the new site counts against merging its folder" with scenarios {
  stdout = """
    5 old pages: 0 at the same address, 5 redirected by 5 rules, 0 unmatched.

    Rules (the first that fits applies):
      /team/ann    -> /about/
      /team/bo     -> /about/
      /team/cy     -> /about/
      /team/jobs   -> /careers/
      /team/visit  -> /contact/

    """

  pairs = team_pairs("/team/cy")
  new_sheet = sheet_of("/about/ /careers/ /contact/ /team/dee")
  expect run_on(sheet_for(pairs), new_sheet, pairs.join("\n")) == CommandResult { stdout }
}

test "a subfolder may be merged where its folder falls short" with scenarios {
  pairs = [
    "/help/delivery /shipping/",
    "/help/faq/cards /questions/",
    "/help/faq/sizes /questions/",
    "/help/glossary /questions/",
    "/help/phone /contact/",
    "/help/refunds /returns/",
  ]

  stdout = """
    6 old pages: 0 at the same address, 6 redirected by 5 rules, 0 unmatched.

    Rules (the first that fits applies):
      /help/delivery  -> /shipping/
      /help/glossary  -> /questions/
      /help/phone     -> /contact/
      /help/refunds   -> /returns/
      /help/faq/*     -> /questions/

    """

  new_sheet = sheet_of("/contact/ /questions/ /returns/ /shipping/")
  expect run_on(sheet_for(pairs), new_sheet, pairs.join("\n")) == CommandResult { stdout }
}

// The old site is on www.example.com, where /sale has a successor.
const www_sheet: Str = """
  address,text
  https://www.example.com/,welcome
  https://www.example.com/sale,spring oak chairs bargain clearance
  """

const staging_sheet: Str = """
  address,text
  https://staging.example.com/,welcome
  https://staging.example.com/offers/,spring oak chairs bargain clearance
  https://staging.example.com/shop/,basket
  """

test "a pairing for another host is refused" with scenarios {
  expect run_on(www_sheet, staging_sheet, "https://shop.example.com/sale /shop/\n")
    == refused(1, "manual.txt, line 1: shop.example.com isn't the host in the old site's listing")
}

test "a dismissal for the new listing's host is refused" with scenarios {
  expect run_on(
    www_sheet,
    staging_sheet,
    "# Copied from the staging site.\nhttps://staging.example.com/sale -\n",
  )
    == refused(
      1,
      "manual.txt, line 2: staging.example.com isn't the host in the old site's listing",
    )
}

test "a pairing may spell the old listing's host in another way" with scenarios {
  stdout = """
    2 old pages: 1 at the same address, 1 redirected by 1 rule, 0 unmatched.

    Rules (the first that fits applies):
      /sale  -> /shop/

    """

  expect run_on(www_sheet, staging_sheet, "http://Example.COM:8080/sale /shop/\n")
    == CommandResult { stdout }
}

test "a line for another site changes no rule once it's commented out" with scenarios {
  format = each("apache", "nginx")
  every_escape = List.filled_by(256, byte => addresses.escape(u8(byte))).join("")
  comment = "{each("", " ")}# https://shop.example.com/{every_escape} /shop/"
  with_example(() => {
    command = "old new --manual manual --format {format}"
    expected = run_command(command)
    write_file("manual", concat([pairings, comment]))
    expect expected.exit_code == 0 and run_command(command) == expected
  })
}

test "a dated blog takes one rule, with exceptions for a renamed post and a deleted one"
    with scenarios {
  old_sheet = """
    address,title,text,visits
    /2019/,Archive,Everything written that year,7
    /2019/05/12/tea/,Tea,Steep the leaves for four minutes,90
    /2020/01/03/kettles/,Kettles,Descale with vinegar monthly,60
    /2021/11/30/cups/,Porcelain cups,Thin porcelain keeps flavour bright and cools quickly,50
    /2021/12/24/hours/,Christmas hours,Closed until January,40
    """

  new_sheet = """
    address,title,text
    /journal/,Latest,Recent stories
    /journal/tea/,Brewing,Pour hot water slowly
    /journal/kettles/,Kettles,Descale with vinegar monthly
    /journal/porcelain/,Porcelain cups,Thin porcelain keeps flavour bright and cools quickly
    """

  lines = "/\{n}/\{n}/\{n}/*/ /journal/*/\n"
  stdout = """
    5 old pages: 0 at the same address, 3 redirected by 3 rules, 2 unmatched.

    Rules (the first that fits applies):
      /2021/11/30/cups/   -> /journal/porcelain/
      /2021/12/24/hours/  no redirect: unmatched
      /\{n}/\{n}/\{n}/*/     -> /journal/*/ (by hand)

    Unmatched pages, by past visits:
      40  /2021/12/24/hours/  Christmas hours  nothing like it
       7  /2019/              Archive          nothing like it

    """

  expect run_on(old_sheet, new_sheet, lines) == CommandResult { stdout }
}

test "a folder goes to one page, but for a live page and those that are paired singly"
    with scenarios {
  old_sheet = """
    address,title,text,visits
    /tag/,Labels,Browse by label,9
    /tag/cups/,Cups,Porcelain and stoneware,4
    /tag/news/,News,Announcements,3
    /tag/spam/,Spam,Junk,2
    /tag/tea/,Brewing,Steep the leaves for four minutes,5
    /tag/tea/?page=2,Older,Earlier entries,1
    """

  new_sheet = """
    address,title,text
    /journal/,Latest,Recent stories
    /guides/brewing/,Brewing,Steep the leaves for four minutes
    /shop/,Shop,Buy online
    /tag/news/,News,Announcements
    """

  lines = "/tag/*/ /journal/\n/tag/cups/ /shop/\n/tag/spam/ -\n"
  stdout = """
    6 old pages: 1 at the same address, 3 redirected by 4 rules, 2 unmatched.

    Rules (the first that fits applies):
      /tag/cups/  -> /shop/
      /tag/news/  no redirect: on the new site
      /tag/spam/  no redirect: unmatched
      /tag/*/     -> /journal/ (by hand)

    Unmatched pages, by past visits:
      9  /tag/       Labels  nothing like it
      2  /tag/spam/  Spam    left unmatched by hand

    """

  expect run_on(old_sheet, new_sheet, lines) == CommandResult { stdout }
}

test "a folder pairing is one rule even if it fits no page, and comes before the rules that are found"
    with scenarios {
  old_sheet = """
    address,title,text,visits
    /blog/cups.html,Cups,Thin porcelain keeps flavour bright,30
    /blog/kettles.html,Kettles,Descale with vinegar monthly,20
    /blog/tea.html,Tea,Steep the leaves for four minutes,10
    /blog/print/cups.html,Cups,Thin porcelain keeps flavour bright,1
    /blog/print/tea.html,Tea,Steep the leaves for four minutes,2
    """

  new_sheet = """
    address,title,text
    /community/,Community,Talk with other drinkers
    /journal/cups/,Cups,Thin porcelain keeps flavour bright
    /journal/kettles/,Kettles,Descale with vinegar monthly
    /journal/tea/,Tea,Steep the leaves for four minutes
    """

  lines = """
    /forum/*.php /community/
    /blog/print/*.html -
    /forum/*.php /community/
    """

  stdout = """
    5 old pages: 0 at the same address, 3 redirected by 3 rules, 2 unmatched.

    Rules (the first that fits applies):
      /blog/print/*.html  no redirect (by hand)
      /forum/*.php        -> /community/ (by hand)
      /blog/*.html        -> /journal/*/

    Unmatched pages, by past visits:
      2  /blog/print/tea.html   Tea   left unmatched by hand
      1  /blog/print/cups.html  Cups  left unmatched by hand

    """

  expect run_on(old_sheet, new_sheet, lines) == CommandResult { stdout }
}

test "the first folder pairing that fits decides a page, with its query if that's listed"
    with scenarios {
  old_sheet = """
    address,visits
    /2018/tea/,1
    /2019/05/tea/,2
    /2019/tea/,3
    /2020/tea/?page=2,4
    /2020/tea/?utm_source=mail,5
    /2021/drafts/tea/,6
    /v2/tea/,7
    """

  new_sheet = """
    address
    /archive/tea/
    /journal/tea/
    /journal/tea/?page=2
    /monthly/tea/
    """

  lines = """
    /\{n}/*/ /journal/*/
    /2019/*/ /archive/*/
    /\{n}/\{n}/*/ /monthly/*/
    /\{n}/drafts/*/ -
    /v2/*/ -
    """

  stdout = """
    old,new,verdict,visits,closest,wording,name,neighbors,runner_up
    "/2018/tea/","/journal/tea/","paired by hand","1","","","","",""
    "/2019/05/tea/","/monthly/tea/","paired by hand","2","","","","",""
    "/2019/tea/","/archive/tea/","paired by hand","3","","","","",""
    "/2020/tea/","/journal/tea/","paired by hand","5","","","","",""
    "/2020/tea/?page=2","/journal/tea/?page=2","paired by hand","4","","","","",""
    "/2021/drafts/tea/","","left unmatched by hand","6","","","","",""
    "/v2/tea/","","left unmatched by hand","7","","","","",""

    """

  expect run_on(old_sheet, new_sheet, lines, format: "pairs") == CommandResult {
    stdout,
    stderr: "7 old pages: 0 at the same address, 5 redirected by 5 rules, 2 unmatched.\n",
  }
}

test "a folder pairing for the root folder gets the note" with scenarios {
  old_sheet = "address\n/about/\n/2019/05/12/kettles/\n/tea/\n"
  new_sheet = "address\n/about/\n/blog/kettles/\n/blog/tea/\n"
  lines = "/*/ /blog/*/\n/\{n}/\{n}/\{n}/*/ /blog/*/\n"
  stdout = """
    3 old pages: 1 at the same address, 2 redirected by 3 rules, 0 unmatched.
    Note: /*/ spans the whole site. Check that the new listing has every such address, even those that no page links to.

    Rules (the first that fits applies):
      /about/          no redirect: on the new site
      /\{n}/\{n}/\{n}/*/  -> /blog/*/ (by hand)
      /*/              -> /blog/*/, except /blog/*/ (by hand)

    """

  expect run_on(old_sheet, new_sheet, lines) == CommandResult { stdout }
}

test "two folder pairings that could make a loop are refused" with scenarios {
  old_sheet = "address\n/news/tea/\n/2020/cups/\n"
  new_sheet = "address\n/2020/tea/\n/news/cups/\n"
  lines = "/news/*/ /2020/*/\n# The dated posts are news now.\n/\{n}/*/ /news/*/\n"
  message =
    "manual.txt, line 3: /news/*/ takes in all that /\{n}/*/ is moved to, which could make a loop"
  expect run_on(old_sheet, new_sheet, lines) == refused(1, message)
}

test "a new folder that fits nothing is refused" with scenarios {
  old_sheet = "address\n/blog/tea.html\n"
  new_sheet = "address\n/journal/tea/\n"
  lines = "/print/*.html -\n/blog/*.html /jornal/*/\n"
  message = "manual.txt, line 2: /jornal/*/ fits nothing in the new site's listing"
  expect run_on(old_sheet, new_sheet, lines) == refused(1, message)
}

test "a * that's only part of a name is refused" with scenarios {
  old_sheet = "address\n/blog/post-1.html\n"
  new_sheet = "address\n/journal/\n"
  lines = "/blog/post-*.html /journal/\n"
  message =
    "manual.txt, line 1: * has to be the whole last name before the ending, with no query, and "
      + "\{n} a whole name before that, as in /\{n}/*.html. Write %2A or %7B for the real characters"
  expect run_on(old_sheet, new_sheet, lines) == refused(1, message)
}

test "a page that adds parameters to a gone address is judged by itself" with scenarios {
  old_sheet = """
    address,title,text,visits
    /item.php,Items,catalogue listing browse,8
    /item.php?id=1,Kettle,cast iron kettle enamel lining trivet,20
    /item.php?id=2,Whisk,bamboo prongs matcha froth,9
    """

  new_sheet = """
    address,title,text
    /,Home,welcome
    /shop/kettle/,Kettle,cast iron kettle enamel lining trivet
    """

  lines = """
    /item.php gone
    """

  stdout = """
    3 old pages: 0 at the same address, 1 redirected by 3 rules, 2 unmatched.

    Rules (the first that fits applies):
      /item.php?id=1  -> /shop/kettle/
      /item.php?id=2  no redirect: unmatched
      /item.php       gone

    Unmatched pages, by past visits:
      9  /item.php?id=2  Whisk  nothing like it
      8  /item.php       Items  gone by hand

    """

  expect run_on(old_sheet, new_sheet, lines) == CommandResult { stdout }
}

test "a page that's gone comes before the rule that's found for its folder" with scenarios {
  old_sheet = """
    address,title,text,visits
    /blog/oak.html,Oak,acorn tannin quartersawn medullary,10
    /blog/ash.html,Ash,pale springy handles dieback,20
    /blog/elm.html,Elm,interlocked coffins waterproof burr,30
    /blog/yew.html,Yew,longbow poisonous churchyard orange,40
    /blog/fir.html,Fir,douglas resin beams softwood,50
    """

  new_sheet = """
    address,title,text
    /journal/oak/,Oak,acorn tannin quartersawn medullary
    /journal/ash/,Ash,pale springy handles dieback
    /journal/elm/,Elm,interlocked coffins waterproof burr
    /journal/yew/,Yew,longbow poisonous churchyard orange
    /journal/fir/,Fir,douglas resin beams softwood
    """

  lines = """
    /blog/yew.html gone
    """

  stdout = """
    5 old pages: 0 at the same address, 4 redirected by 2 rules, 1 unmatched.

    Rules (the first that fits applies):
      /blog/yew.html  gone
      /blog/*.html    -> /journal/*/

    Unmatched pages, by past visits:
      40  /blog/yew.html  Yew  gone by hand

    """

  expect run_on(old_sheet, new_sheet, lines) == CommandResult { stdout }
}

test "a page needs no row of its own in a folder that's gone" with scenarios {
  old_sheet = """
    address,title,text,visits
    /about.html,About,joinery workshop oak ash harbour founded,90
    /offer.html,Spring offer,voucher discount march april ends,30
    /pills/cheap/,Cheap pills,pharmacy tablets order,7
    /pills/fast/now/,Fast pills,overnight shipping,12
    """

  new_sheet = """
    address,title,text
    /,Home,welcome
    /about/,About,joinery workshop oak ash harbour founded
    """

  lines = """
    /offer.html gone
    /pills/*/ gone
    /pills/cheap/ gone
    """

  stdout = """
    4 old pages: 0 at the same address, 1 redirected by 3 rules, 3 unmatched.

    Rules (the first that fits applies):
      /about.html  -> /about/
      /offer.html  gone
      /pills/*/    gone (by hand)

    Unmatched pages, by past visits:
      30  /offer.html       Spring offer  gone by hand
      12  /pills/fast/now/  Fast pills    gone by hand
       7  /pills/cheap/     Cheap pills   gone by hand

    """

  expect run_on(old_sheet, new_sheet, lines) == CommandResult { stdout }
}

test "a root folder that's gone gets the note, and deeper pairings come first" with scenarios {
  old_sheet = """
    address,title,visits
    /cart.asp,Cart,6
    /help/returns.asp,Returns,4
    /print/terms.asp,Terms,2
    """

  new_sheet = """
    address
    /
    /support/
    """

  lines = """
    /*.asp gone
    /help/*.asp /support/
    /print/*.asp -
    """

  stdout = """
    3 old pages: 0 at the same address, 1 redirected by 3 rules, 2 unmatched.
    Note: /*.asp spans the whole site. Check that the new listing has every such address, even those that no page links to.

    Rules (the first that fits applies):
      /help/*.asp   -> /support/ (by hand)
      /print/*.asp  no redirect (by hand)
      /*.asp        gone (by hand)

    Unmatched pages, by past visits:
      6  /cart.asp         Cart   gone by hand
      2  /print/terms.asp  Terms  left unmatched by hand

    """

  expect run_on(old_sheet, new_sheet, lines) == CommandResult { stdout }
}

const offer_lines: Str = """
  /offer.html gone
  /sale/\{n}/*/ gone
  /sale/2019/rugs/ -
  /sale/2020/chairs/ /shop/
  /go.php?to=pills gone
  """

const offers_sheet: Str = """
  address,visits
  /offer.html,30
  /sale/2019/lamps/,5
  /sale/2019/rugs/,4
  /sale/2020/chairs/,3
  """

const shop_sheet: Str = "address\n/\n/shop/\n"

const offer_summary: Str =
  "5 old pages: 0 at the same address, 1 redirected by 5 rules, 4 unmatched.\n"

test "the pairs say which pages are gone by hand" with scenarios {
  stdout = """
    old,new,verdict,visits,closest,wording,name,neighbors,runner_up
    "/go.php?to=pills","","gone by hand","0","","","","",""
    "/offer.html","","gone by hand","30","","","","",""
    "/sale/2019/lamps/","","gone by hand","5","","","","",""
    "/sale/2019/rugs/","","left unmatched by hand","4","","","","",""
    "/sale/2020/chairs/","/shop/","paired by hand","3","","","","",""

    """

  expect run_on(offers_sheet, shop_sheet, offer_lines, format: "pairs")
    == CommandResult { stdout, stderr: offer_summary }
}

test "Apache's rules for pages that are gone" with scenarios {
  stdout = """
    # For Apache 2.4. Put these at the top of the site's .htaccess.
    RewriteEngine On

    RewriteCond %\{THE_REQUEST} ^\\S+\\s/go\\.php\\?to=pills(?:&\\S*)?\\s
    RewriteRule ^ - [G]

    RewriteCond %\{THE_REQUEST} ^\\S+\\s/offer\\.html(?:\\?\\S*)?\\s
    RewriteRule ^ - [G]

    RewriteCond %\{THE_REQUEST} ^\\S+\\s/sale/2019/rugs/(?:\\?\\S*)?\\s
    RewriteRule ^ - [S=2]

    RewriteCond %\{THE_REQUEST} ^\\S+\\s/sale/2020/chairs/(?:\\?\\S*)?\\s
    RewriteRule ^ /shop/ [R=301,L,NE]

    RewriteCond %\{THE_REQUEST} ^\\S+\\s/sale/[0-9]+/((?:[^/?\\s\\x5c]+/)*[^/?\\s\\x5c]+)/(?:\\?\\S*)?\\s
    RewriteRule ^ - [G]

    """

  expect run_on(offers_sheet, shop_sheet, offer_lines, format: "apache")
    == CommandResult { stdout, stderr: offer_summary }
}

test "nginx's rules for pages that are gone" with scenarios {
  stdout = """
    # For nginx. Include this in the server block, after its own rewrite and set lines.
    if ($request_uri ~ "^/go\\.php\\?to=pills(?:&\\S*)?$") \{ return 410; }
    if ($request_uri ~ "^/offer\\.html(?:\\?\\S*)?$") \{ return 410; }
    if ($request_uri ~ "^/sale/2019/rugs/(?:\\?\\S*)?$") \{ break; }
    if ($request_uri ~ "^/sale/2020/chairs/(?:\\?\\S*)?$") \{ return 301 "/shop/$is_args$args"; }
    if ($request_uri ~ "^/sale/[0-9]+/((?:[^/?\\s\\x5c]+/)*[^/?\\s\\x5c]+)/(?:\\?\\S*)?$") \{ return 410; }

    """

  expect run_on(offers_sheet, shop_sheet, offer_lines, format: "nginx")
    == CommandResult { stdout, stderr: offer_summary }
}

test "the same old address with gone and with - is refused" with scenarios {
  lines = "/offer.html gone\n/offer.html gone\n/sale/*/ gone\n/sale/*/ -\n"
  expect run_on(offers_sheet, shop_sheet, lines, format: "report")
    == refused(1, "manual.txt, line 4: an earlier line pairs /sale/*/ differently")
}

test "posts go to their new pages, and not to the pictures that are named after them"
    with scenarios {
  old_sheet = """
    address,title
    /blog/brewing-sencha.html,Brewing sencha
    /blog/seasoning-kettles.html,Seasoning kettles
    /blog/storing-oolong.html,Storing oolong
    """

  new_sheet = """
    address,title,text
    /journal/brewing-sencha/,Brewing sencha,Let boiled water cool for five minutes and pour it gently over two spoons of leaves. Wait sixty seconds before serving.
    /journal/seasoning-kettles/,Seasoning kettles,Simmer spent leaves in cast iron until a dark film forms inside. Dry the pot on low heat after every use.
    /journal/storing-oolong/,Storing oolong,Keep an airtight tin away from sunlight and strong smells. Roasted kinds last several years but greener ones fade by spring.
    /uploads/brewing-sencha.jpg,,
    /uploads/seasoning-kettles.PNG,,
    /uploads/storing-oolong.pdf,,
    """

  stdout = """
    3 old pages: 0 at the same address, 3 redirected by 1 rule, 0 unmatched.

    Rules (the first that fits applies):
      /blog/*.html  -> /journal/*/

    """

  expect run_on(old_sheet, new_sheet) == CommandResult { stdout }
}

test "a page only goes to a file without text by hand, but a file may go to either" with scenarios {
  old_sheet = """
    address
    /blog/bamboo-matcha-whisk.html
    /img/blue-glazed-teapot.jpg
    /files/wholesale-price-list.pdf
    /terms.html
    """

  new_sheet = """
    address
    /
    /uploads/bamboo-matcha-whisk.jpg
    /uploads/blue-glazed-teapot.jpg
    /wholesale-price-list/
    /uploads/conditions.pdf
    """

  stdout = nginx_config([
    `if ($request_uri ~ "^/files/wholesale-price-list\.pdf(?:\?\S*)?$") { return 301 "/wholesale-price-list/$is_args$args"; }`,
    `if ($request_uri ~ "^/img/blue-glazed-teapot\.jpg(?:\?\S*)?$") { return 301 "/uploads/blue-glazed-teapot.jpg$is_args$args"; }`,
    `if ($request_uri ~ "^/terms\.html(?:\?\S*)?$") { return 301 "/uploads/conditions.pdf$is_args$args"; }`,
  ])

  stderr = "4 old pages: 0 at the same address, 3 redirected by 3 rules, 1 unmatched.\n"
  expect run_on(old_sheet, new_sheet, "/terms.html /uploads/conditions.pdf\n", format: "nginx")
    == CommandResult { stdout, stderr }
}

test "spam that's gone doesn't get removed pages matched on their footer" with scenarios {
  count = each(40, 300)
  footer = "Quay Tea Limited, 14 Harbour Road, Falmouth, Cornwall. Telephone 01326 555012. "
    + "Open Monday to Saturday, nine until five."
  old_sheet = """
    address,title,text
    /lapsang.html,Lapsang,"Smoked over pinewood fires. {footer}"
    /sencha.html,Sencha,"Steamed green needles from Shizuoka. {footer}"
    /kettle.html,Kettle,"Cast iron with enamel lining. {footer}"
    /whisk.html,Whisk,"Bamboo prongs for frothing matcha. {footer}"
    /vacancy.html,Vacancy,"Weekend barista wanted. {footer}"
    {List.filled_by(count, n => "/pills/p{n}/,Pills,Cheap tablets {n}").join("\n")}
    """

  new_sheet = """
    address,title,text
    /shop/lapsang/,Lapsang,Smoked over pinewood fires.
    /shop/sencha/,Sencha,Steamed green needles from Shizuoka.
    /shop/kettle/,Kettle,Cast iron with enamel lining.
    /contact/,Contact,"{footer}"
    """

  stdout = nginx_config([
    `if ($request_uri ~ "^/kettle\.html(?:\?\S*)?$") { return 301 "/shop/kettle/$is_args$args"; }`,
    `if ($request_uri ~ "^/lapsang\.html(?:\?\S*)?$") { return 301 "/shop/lapsang/$is_args$args"; }`,
    `if ($request_uri ~ "^/sencha\.html(?:\?\S*)?$") { return 301 "/shop/sencha/$is_args$args"; }`,
    `if ($request_uri ~ "^/pills/((?:[^/?\s\x5c]+/)*[^/?\s\x5c]+)/(?:\?\S*)?$") { return 410; }`,
  ])

  stderr = "{count + 5} old pages: 0 at the same address, 3 redirected by 4 rules, {count + 2} unmatched.\n"
  expect run_on(old_sheet, new_sheet, "/pills/*/ gone\n", format: "nginx")
    == CommandResult { stdout, stderr }
}

test "pictures don't get a removed page matched on the site's name" with scenarios {
  pictures = List.filled_by(30, n => "/img/p{n}.jpg,").join("\n")
  old_sheet = """
    address,title
    /,"Quay Tea Company, Falmouth"
    /p/lapsang.html,"Lapsang | Quay Tea Company, Falmouth"
    /p/sencha.html,"Sencha | Quay Tea Company, Falmouth"
    /p/kettle.html,"Kettle | Quay Tea Company, Falmouth"
    /p/whisk.html,"Whisk | Quay Tea Company, Falmouth"
    {pictures}
    """

  new_sheet = """
    address,title
    /,"Quay Tea Company, Falmouth"
    /shop/lapsang/,"Lapsang | Quay Tea Company, Falmouth"
    /shop/sencha/,"Sencha | Quay Tea Company, Falmouth"
    /shop/kettle/,"Kettle | Quay Tea Company, Falmouth"
    {pictures}
    """

  stdout = nginx_config([
    `if ($request_uri ~ "^/p/whisk\.html(?:\?\S*)?$") { break; }`,
    `if ($request_uri ~ "^/p/((?:[^/?\s\x5c]+/)*[^/?\s\x5c]+)\.html(?:\?\S*)?$") { return 301 "/shop/$1/$is_args$args"; }`,
  ])

  stderr = "35 old pages: 31 at the same address, 3 redirected by 2 rules, 1 unmatched.\n"
  expect run_on(old_sheet, new_sheet, "", format: "nginx") == CommandResult { stdout, stderr }
}

test "products that differ only in color go to their copies, whatever each site's footer"
    with scenarios {
  blurbs = [
    (
      "teapot",
      "Thrown by hand from Cornish stoneware clay, fired twice, then dipped in our own ash glaze. Holds one litre, enough to fill four large mugs. Its wide spout never drips, its lid locks while you pour, and a removable steel basket gives loose leaves room to open. Safe for dishwashers though best rinsed gently. Every piece differs slightly, bears the maker's stamp underneath, and comes packed with straw inside a recycled box.",
    ),
    (
      "apron",
      "Cut out of heavy organic canvas woven near Bradford, washed until soft, sewn using waxed linen thread. Crossed straps spread weight over both shoulders, so nothing pulls on your neck during long shifts. Three deep pockets take pens, thermometer or phone; brass rivets strengthen each corner. Launder cool, hang outside, expect some fading as years pass. We mend tears free, whenever they happen, if posted back to us.",
    ),
    (
      "caddy",
      "Pressed tinplate with an inner seal that shuts out damp, light and kitchen smells. Stores two hundred grams, stacks neatly on narrow shelves, wipes clean, and has a slot for your own label.",
    ),
    (
      "tray",
      "Steam bent birch veneer under a tough matt lacquer, which shrugs off hot pots and spills. Raised edges stop cups sliding, cork feet protect tables, and it carries breakfast upstairs for two.",
    ),
  ]

  var old_sheet = "address,title,text\n", new_sheet = "address,title,text\n"
  for (product, blurb) in blurbs {
    for color in ["Red", "Blue"] {
      name = "{product}-{color.lower_ascii()}"
      old_sheet += "/p/{name}.html,{color} {product},\"{blurb} Telephone Falmouth 555012.\"\n"
      new_sheet += "/shop/{name}/,{color} {product},\"{blurb} Subscribe today.\"\n"
    }
  }

  stdout = """
    8 old pages: 0 at the same address, 8 redirected by 1 rule, 0 unmatched.

    Rules (the first that fits applies):
      /p/*.html  -> /shop/*/

    """

  expect run_on(old_sheet, new_sheet) == CommandResult { stdout }
}

test "a link with tracking tags is the same page as the one without, listed or not" with scenarios {
  old_sheet = """
    address,visits
    /about.html,90
    /about.html?utm_source=mail&utm_medium=email,40
    /shop/?fbclid=Ab1,8
    /item.php?id=1,20
    /item.php?id=1&gclid=x7,6
    /item.php?id=3,10
    /item.php?id=3&utm_campaign=spring,15
    /offer.html?msclkid=9f,18
    """

  new_sheet = "address\n/\n/story/\n/shop/\n/shop/kettle/\n"
  lines = "/about.html /story/\n/item.php?id=1 /shop/kettle/\n/*/ gone\n"
  stdout = """
    5 old pages: 1 at the same address, 2 redirected by 6 rules, 2 unmatched.
    Note: /*/ spans the whole site. Check that the new listing has every such address, even those that no page links to.

    Rules (the first that fits applies):
      /about.html     -> /story/
      /item.php?id=1  -> /shop/kettle/
      /shop/          no redirect: on the new site
      /shop/kettle/   no redirect: on the new site
      /story/         no redirect: on the new site
      /*/             gone (by hand)

    Unmatched pages, by past visits:
      25  /item.php?id=3    nothing like it
      18  /offer.html       nothing like it

    """

  expect run_on(old_sheet, new_sheet, lines) == CommandResult { stdout }
}

test "a tagged link gets a rule where another's manual pairing would lead it astray"
    with scenarios {
  old_sheet = """
    address
    /a?utm_source=ad&utm_id=1
    /b?utm_source=ad&utm_id=1
    /b?utm_source=mail
    /b?gclid=1
    """

  lines = "/a?utm_source=ad /\n/b /\n/b?utm_source=ad -\n/?gclid=1 gone\n"
  stdout = """
    5 old pages: 0 at the same address, 2 redirected by 7 rules, 3 unmatched.

    Rules (the first that fits applies):
      /?gclid=1                  gone
      /a?utm_source=ad&utm_id=1  no redirect: unmatched
      /a?utm_source=ad           -> /
      /b?utm_source=ad&utm_id=1  -> /
      /b?gclid=1                 -> /
      /b?utm_source=ad           no redirect: unmatched
      /b                         -> /

    """

  expect run_on(old_sheet, "address\n/\n", lines).stdout.starts_with(stdout)
}

test "visits that are too many to add up with a tagged link's are refused by line" with scenarios {
  expect run_on("address,visits\n/a,9223372036854775807\n/a?gclid=1,1\n", "address\n/\n")
    == refused(1, "old.csv, line 3: this page has too many visits to count")
}

test "a withdrawn file doesn't go to another date's, nor a bare id to a page number"
    with scenarios {
  kept = [
    "2023-01-17", "2023-02-21", "2023-03-28", "2023-05-04", "2023-06-13", "2024-07-09",
    "2024-08-20",
  ]

  old_sheet = """
    address
    {kept.map(day => "/files/minutes-{day}.pdf").join("\n")}
    /files/minutes-2023-03-03.pdf
    /files/minutes-2023-04-05.pdf
    {[2, 3, 4, 5].map(n => "/item.php?id={n}").join("\n")}
    /123-allotment-waiting-list.html
    """

  new_sheet = """
    address
    {kept.map(day => "/uploads/minutes-{day}.pdf").join("\n")}
    {[2, 3, 4, 5].map(n => "/blog/page/{n}/").join("\n")}
    /allotment-waiting-list/
    """

  stdout = nginx_config([
    `if ($request_uri ~ "^/123-allotment-waiting-list\.html(?:\?\S*)?$") { return 301 "/allotment-waiting-list/$is_args$args"; }`,
    `if ($request_uri ~ "^/files/minutes-2023-03-03\.pdf(?:\?\S*)?$") { break; }`,
    `if ($request_uri ~ "^/files/minutes-2023-04-05\.pdf(?:\?\S*)?$") { break; }`,
    `if ($request_uri ~ "^/files/((?:[^/?\s\x5c]+/)*[^/?\s\x5c]+)\.pdf(?:\?\S*)?$") { return 301 "/uploads/$1.pdf$is_args$args"; }`,
  ])

  stderr = "14 old pages: 0 at the same address, 8 redirected by 4 rules, 6 unmatched.\n"
  expect run_on(old_sheet, new_sheet, "", format: "nginx") == CommandResult { stdout, stderr }
}

test "a manual line with one word is told that it may end with gone" with scenarios {
  message = "manual.txt, line 1: expected an old address, and then a new address, - or gone"
  expect run_on("address\n/offer.html\n", "address\n/\n", "/offer.html\n") == refused(1, message)
}
