// Reads a site's listing from a spreadsheet that was saved as CSV.
import csv
import json
import ./listings { BadLine, Entry, Listing, Visits }

// The first row names the columns, in any case. A cell of links is separated by blanks.
pub fn read(text: Str) -> Listing {
  read_rows(text) catch csv.ParseError(e) {
    fail BadLine { line: e.line, message: "{e.kind.message()}" }
  }
}

fn read_rows(text: Str) -> Listing {
  // Given more, the guess could take a header of one column for a title.
  header = text.lines().first_where(line => not line.is_blank()) else ""
  var rows = csv.named_reader(text, csv.guess_separator(header))
  rows.rename_columns(name => name.trim().lower_ascii())

  var listing = Listing.new()
  while rows.next() {
    if rows.row.all(cell => cell.is_blank()) { continue }
    entry = Entry {
      address: rows.get("address")
        else fail BadLine { line: 1, message: "no column is named address" },
      title: rows.get("title"),
      text: rows.get("text"),
      links: (rows.get("links") else "").words().map(link => copy link),
      visits: read_visits(rows.get("visits") else "", rows.line),
    }

    listing.add(entry, rows.line)
  }

  listing
}

fn read_visits(cell: Str, line: Int) -> Visits? {
  if cell.is_blank() { return none }
  if cell.trim().to_int() is some(count) and count >= 0 { return count }
  fail BadLine { line, message: "{json.quote(cell)} isn't a number of visits, such as 1200" }
}
