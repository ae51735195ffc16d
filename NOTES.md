# Notes

## Rules that must always hold
1. Every matched old address reaches its chosen page in one step.
2. No rule, whether I wrote it or the program found it, takes a visitor away from an address that exists
   on the new site, or answers it with a 410. That holds even if the page's wording moved elsewhere.
3. A page without a convincing successor stays unmatched, and no prefix rule sweeps it along.
4. My manual pairings always win. A folder pairing only gives way to an address on the new site, to a
   pairing for a single address, or where it would send a listed page to a missing one, which it never
   does. So an address whose path is in none of my files does what the first folder pairing that fits it
   says, in the report and on both servers.
5. No visitor is sent round in circles by rules of any kind, even from an address that I didn't list.
6. Every unmatched page is shown to me, the most visited first.
7. No rule that the program finds sends a whole folder to one page unless most of the addresses that I
   listed there, counted as README.md says, go to that page.
8. A line that names another site never changes a redirect on the site that my old listing names.
9. A page that's "gone by hand" gets a 410, in the report and on both servers, and nothing gets one unless
   a `gone` line fits it.
10. Changing `-` to `gone` never changes the page that anyone is redirected to, though a listed address may
    lose its tracking tags on the way.
11. No page in the old listing goes to a file without text unless I paired them.
12. A template stays a template, however many rows I add that are files without text, have neither title
    nor text, or are marked `gone` or `-`.
13. A page with text of its own goes to its one copy, however large the site.
14. Tags that end an old address change no redirect, unless that very address is live or paired by hand.

## Other rules

### Addresses and listings
- Two addresses are the same if they differ only in scheme, host, port, fragment, dot segments or
  percent-encoding. Case, a trailing slash and the order of a query's parameters all count. So if only
  `?a=1&b=2` is listed, `?b=2&a=1` follows the rule for the bare path, even when the first is a live page.
- An address is refused if it begins with `//` or has a backslash in its path, since either could mean
  two things. Write the first as a whole URL, and the second with `/` or `%5C`.
- A listing holds one site. Pages on two hosts are refused, but `www.` makes no difference. A link that
  names a host counts only if the listing's own addresses name the same one.
- A page that's listed twice, or in the old listing both with and without tracking tags, has its visits
  added up, all of its links, and the longer title and text.
- In the old listing, a link with tracking tags counts as one to the page without them. A tagged address
  only gets a rule of its own if another tagged address's rule would lead it astray.

### Manual pairings
- Lines end with LF or CR LF. A file whose lines end with CR alone is refused.
- A pairing may start from an address that the old listing lacks.
- A pairing can't lead to another site. If its new address names a host, that has to be the one in the
  new listing.
- A folder pairing doesn't fit the subfolder that it leaves alone or a dotted name that it passes by, so
  a later rule may take those. `/{n}/*/ /2020/*/` leaves /2020/ alone in that way.
- Folder pairings are compared and put in order as the report spells them, without a host.
- Two pairings that could make a loop are refused even if a deeper pairing would break it.
- A listed page whose query is dropped by a pairing that keeps names gets a page rule, since the folder's
  rule would carry the query along.
- A folder that's paired with itself is accepted whatever the new listing has there, unless it has `{n}`.
- In a folder that's gone, a listed page that adds parameters to a live page or to a single `-` address
  is gone too, as a folder's redirect would take it. With a query that isn't listed, those are left alone.

### Pairing pages by their wording
- Words are compared without case, accents or a final s.
- A number in a name is any run of digits, even inside a word or the template. Leading zeros don't count.
- Pages that are marked `gone` or `-` help to make up the three pages that a template needs, so marking
  a small site's removed pages doesn't undo its template. An address on the new site is never marked.
- Links to a page that four fifths of a site links to, counted as for a template, are its menu, and make
  no neighbors.
- A page can be a lookalike of one that's marked `gone` or `-`, but not of a file without text.

### The list of redirects
- Redirects are permanent (301), and stay on the visitor's host.
- A rule without a query matches its path with any query, and carries that along unless the new address
  has its own, or the rule is a folder pairing to one page. A rule with a query also matches when more
  parameters follow, and drops them.
- The program makes a prefix rule of its own only if that shortens the list, counting its exceptions, and
  for the deepest folder that saves as much. An address that a folder pairing fits adds nothing to that
  saving or those exceptions, but still counts in a majority.
- The program never sends the whole site to one page. Where a folder lacks the majority for that, one
  inside it may still have it. The count leaves out what `*` can't stand for, such as /team/ itself for
  `/team/*/`. An address only adds parameters to another if they come after that one's own, and
  /about/?id=1 isn't the same page as /about/.
- The list is short, but not always the shortest. A prefix rule that the program finds is passed over if
  it would move everything that another one or a folder pairing leads to, or the reverse, since that could
  make a loop.
- A server's rules accept each spelling of punctuation, a bare `%`, and either case in an escape. They
  accept an escape for a letter, a digit or one of `-._` only if a listed address or a manual pairing has
  that escape. A comment doesn't count.
