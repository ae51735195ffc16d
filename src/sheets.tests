import ./samples { page, site }

test "a spreadsheet reads as the same site that JSON would give" {
  listing = "\u{feff}Address,Status, Title,Text,Links,Visits\r\n/a,200,Tea,\"Green\ntea\",/b /gone,12\r\n,,,,,\r\n/b,200,,,,\r\n"
  expect read(listing.replace(",", each(",", ";"))).finish()
    == site([page("/a", "Tea", "Green\ntea", links: "/b", visits: 12), page("/b")])
}

test "only the address column is needed" {
  expect read("address\n/a\n").finish() == site([page("/a")])
}

test "a semicolon in an address doesn't split a lone column" {
  expect read("address\n/a;id=1\n/b;id=2\n").finish() == site([page("/a;id=1"), page("/b;id=2")])
}

test "only the header's separator splits a row, and that's a comma if it has none" {
  (separator, rest) = each((",", ""), (",", ",x"), (";", ";x"), ("\t", "\tx"), ("|", "|x"))
  mark = each(",", ";", "|")
  if mark == separator { return }

  (first, second) = ("/a{mark}b", "/c{mark}d")
  expect read("address{rest}\n{first}{rest}\n{second}{rest}\n").finish()
    == site([page(first), page(second)])
}

test "a mistake is reported with its line" {
  expect read("url,visits\n/a,1\n") fails BadLine { line: 1, .. }
  mistake = each("/b,-1", "/b,1.5", "b,1", "/b,1,2", "\"/b,1")
  expect read("address,visits\n/a,1\n{mistake}\n") fails BadLine { line: 3, .. }
}
