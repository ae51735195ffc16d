// What the command does with old addresses that end in tracking tags.
import server/scenarios { CommandResult }
import ./runner { refused, run_on }

with scenarios

test "a link with tracking tags is the same page as the one without, listed or not" {
  old_sheet = """
    address,visits
    /about.html,90
    /about.html?utm_source=mail&utm_medium=email,40
    /shop/?fbclid=Ab1,8
    /item.php?id=1,20
    /item.php?id=1&gclid=x7,6
    /item.php?id=3,10
    /item.php?id=3&utm_campaign=spring,15
    /offer.html?msclkid=9f,18
    """

  new_sheet = "address\n/\n/story/\n/shop/\n/shop/kettle/\n"
  lines = "/about.html /story/\n/item.php?id=1 /shop/kettle/\n/*/ gone\n"
  stdout = """
    5 old pages: 1 at the same address, 2 redirected by 6 rules, 2 unmatched.
    Note: /*/ spans the whole site. Check that the new listing has every such address, even those that no page links to.

    Rules (the first that fits applies):
      /about.html     -> /story/
      /item.php?id=1  -> /shop/kettle/
      /shop/          no redirect: on the new site
      /shop/kettle/   no redirect: on the new site
      /story/         no redirect: on the new site
      /*/             gone (by hand)

    Unmatched pages, by past visits:
      25  /item.php?id=3    nothing like it
      18  /offer.html       nothing like it

    """

  expect run_on(old_sheet, new_sheet, lines) == CommandResult { stdout }
}

test "a tagged link gets a rule where another's manual pairing would lead it astray" {
  old_sheet = """
    address
    /a?utm_source=ad&utm_id=1
    /b?utm_source=ad&utm_id=1
    /b?utm_source=mail
    /b?gclid=1
    """

  lines = "/a?utm_source=ad /\n/b /\n/b?utm_source=ad -\n/?gclid=1 gone\n"
  stdout = """
    5 old pages: 0 at the same address, 2 redirected by 7 rules, 3 unmatched.

    Rules (the first that fits applies):
      /?gclid=1                  gone
      /a?utm_source=ad&utm_id=1  no redirect: unmatched
      /a?utm_source=ad           -> /
      /b?utm_source=ad&utm_id=1  -> /
      /b?gclid=1                 -> /
      /b?utm_source=ad           no redirect: unmatched
      /b                         -> /

    """

  expect run_on(old_sheet, "address\n/\n", lines).stdout.starts_with(stdout)
}

test "visits that are too many to add up with a tagged link's are refused by line" {
  expect run_on("address,visits\n/a,9223372036854775807\n/a?gclid=1,1\n", "address\n/\n")
    == refused(1, "old.csv, line 3: this page has too many visits to count")
}

test "a tagged address that's paired by hand keeps its own visits, and the rest are added up" {
  old_sheet = """
    address,visits
    /sale?utm_source=ad,7
    /sale?utm_source=ad&utm_id=1,5
    /sale,4
    /tea?gclid=1,3
    """

  lines = "/sale?utm_source=ad /shop/\n/tea /\n/?gclid=1 gone\n"
  stdout = """
    4 old pages: 0 at the same address, 2 redirected by 5 rules, 2 unmatched.

    Rules (the first that fits applies):
      /?gclid=1                     gone
      /sale?utm_source=ad&utm_id=1  no redirect: unmatched
      /sale?utm_source=ad           -> /shop/
      /tea?gclid=1                  -> /
      /tea                          -> /

    Unmatched pages, by past visits:
      9  /sale        nothing like it
      0  /?gclid=1    gone by hand

    """

  expect run_on(old_sheet, "address\n/\n/shop/\n", lines) == CommandResult { stdout }
}
