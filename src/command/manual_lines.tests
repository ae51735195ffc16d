// Which manual pairings the command accepts, and what it says of the rest.
import server/scenarios { CommandResult }
import ./runner { refused, run_on }

with scenarios

test "a manual line with one word is told that it may end with gone" {
  message = "manual.txt, line 1: expected an old address, and then a new address, - or gone"
  expect run_on("address\n/offer.html\n", "address\n/\n", "/offer.html\n") == refused(1, message)
}

test "a * that's only part of a name is refused" {
  old_sheet = "address\n/blog/post-1.html\n"
  new_sheet = "address\n/journal/\n"
  lines = "/blog/post-*.html /journal/\n"
  message =
    "manual.txt, line 1: * has to be the whole last name before the ending, with no query, and "
      + "\{n} a whole name before that, as in /\{n}/*.html. Write %2A or %7B for the real characters"
  expect run_on(old_sheet, new_sheet, lines) == refused(1, message)
}

test "a new folder that fits nothing is refused" {
  old_sheet = "address\n/blog/tea.html\n"
  new_sheet = "address\n/journal/tea/\n"
  lines = "/print/*.html -\n/blog/*.html /jornal/*/\n"
  message = "manual.txt, line 2: /jornal/*/ fits nothing in the new site's listing"
  expect run_on(old_sheet, new_sheet, lines) == refused(1, message)
}

test "two folder pairings that could make a loop are refused" {
  old_sheet = "address\n/news/tea/\n/2020/cups/\n"
  new_sheet = "address\n/2020/tea/\n/news/cups/\n"
  lines = "/news/*/ /2020/*/\n# The dated posts are news now.\n/\{n}/*/ /news/*/\n"
  message =
    "manual.txt, line 3: /news/*/ takes in all that /\{n}/*/ is moved to, which could make a loop"
  expect run_on(old_sheet, new_sheet, lines) == refused(1, message)
}

// The old site is on www.example.com, where /sale has a successor.
const www_sheet: Str = """
  address,text
  https://www.example.com/,welcome
  https://www.example.com/sale,spring oak chairs bargain clearance
  """

const staging_sheet: Str = """
  address,text
  https://staging.example.com/,welcome
  https://staging.example.com/offers/,spring oak chairs bargain clearance
  https://staging.example.com/shop/,basket
  """

test "a pairing for another host is refused" {
  expect run_on(www_sheet, staging_sheet, "https://shop.example.com/sale /shop/\n")
    == refused(1, "manual.txt, line 1: shop.example.com isn't the host in the old site's listing")
}

test "a dismissal for the new listing's host is refused" {
  expect run_on(
    www_sheet,
    staging_sheet,
    "# Copied from the staging site.\nhttps://staging.example.com/sale -\n",
  )
    == refused(
      1,
      "manual.txt, line 2: staging.example.com isn't the host in the old site's listing",
    )
}

test "a pairing may spell the old listing's host in another way" {
  stdout = """
    2 old pages: 1 at the same address, 1 redirected by 1 rule, 0 unmatched.

    Rules (the first that fits applies):
      /sale  -> /shop/

    """

  expect run_on(www_sheet, staging_sheet, "http://Example.COM:8080/sale /shop/\n")
    == CommandResult { stdout }
}
