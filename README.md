# Old Pages to New Addresses

When a website is redesigned, its pages often get new addresses, and links to the old ones break.
`redirects` is a command that keeps those links working. You give it a listing of the old site's pages and
one of the new site's. It pairs each old page with its successor, and writes a short list of redirects for
Apache or nginx. It also shows the pages that it couldn't match, the most visited first.

## Running it

Run these from the project's folder. The first builds the command, and the second tries it on a small tea
shop, for which one page was paired by hand.

    stet release -o out/redirects
    out/redirects example/old.jsonl example/new.jsonl --manual example/manual.txt

```
17 old pages: 2 at the same address, 13 redirected by 9 rules, 2 unmatched.

Rules (the first that fits applies):
  /blog/brewing-guide.html    -> /guides/brewing/
  /blog/christmas-hours.html  no redirect: unmatched
  /blog/newsletter.html       no redirect: on the new site
  /contact.html               -> /contact/
  /item.php?id=1              -> /shop/lapsang/
  /item.php?id=2              -> /shop/iron-kettle/
  /wholesale.html             -> /trade/
  /blog/*.html                -> /journal/*/
  /team/*.html                -> /about/

Unmatched pages, by past visits:
  655  /item.php?id=3              Bamboo whisk - Quay Tea     too little in common
   48  /blog/christmas-hours.html  Christmas hours - Quay Tea  too little in common
```

Add pairings of your own for the unmatched pages that matter, and run it again. Then review the pairs, and
print the rules for your server:

    out/redirects example/old.jsonl example/new.jsonl -m example/manual.txt --format pairs > out/pairs.csv
    out/redirects example/old.jsonl example/new.jsonl -m example/manual.txt --format nginx > out/nginx.conf

| `--format` | What it does |
|-|-|
| `report` | It prints the report above. This is the default. |
| `pairs` | It prints a CSV row for each old page, with its successor and its points. |
| `apache` | It prints rules for the top of `.htaccess`. |
| `nginx` | It prints rules to include in the `server` block. |

The command exits with 1 for a mistake in a file, which it names by line, and with 2 for a wrong option or a
file that it can't read. Unmatched pages aren't an error. On four cores, 5,000 pages take about 2
seconds, and 50,000 take 15 seconds and 1 GB.

Read [Limits](#limits) before you launch.

## The files

A **listing** is UTF-8, with a JSON object on each line. Only `address` is needed, and it may be a
path or a whole URL. `text` is plain text, and links may be relative.

    {"address": "/team/ann.html", "title": "Ann", "text": "Ann founded…", "links": ["bo.html"], "visits": 140}

A file whose name ends in `.csv` has columns with those names instead, and blanks between its links.

**Tracking tags** are parameters whose names begin with `utm_`, or are `gclid`, `fbclid` or `msclkid`, in
lower case. An address in the old listing whose query ends in tags is the same page as the address
without them, listed or not, so it's one row with its visits added up. It stays separate only if the new
listing or a manual pairing's OLD has that very address. A tag before another parameter is part of the
address, and so is every tag in the new listing.

**List everything that the new site serves,** even pages that nothing links to, such as
`/wp-login.php`. An address only counts as existing if it's in the new listing, and the rules also apply
to addresses that are in neither listing.

**Manual pairings** have `OLD NEW` on each line, `OLD -` for no redirect or `OLD gone` for a 410, and
`#` begins a comment line. Write a space in an address as `%20`. A pairing is refused if NEW isn't in
the new listing, or if it would redirect an address that is, or calls that address gone. It's also
refused if OLD names a host and the old listing names a different one, though scheme, port, case and
`www.` make no difference.

## Pairing a whole folder

A pairing whose OLD has `*` is for a folder, including the pages that your crawl missed. Say that a
blog's posts moved from `/2019/05/12/slug/` to `/journal/slug/`, and its tag pages and print versions
were dropped. These lines keep each post's name, send every tag to one page, and redirect no print version:

    /{n}/{n}/{n}/*/  /journal/*/
    /tag/*/          /journal/
    /print/*.html    -

`*` means what it does in the rules, below. In OLD's folder, `{n}` stands for one name made only of
digits. A folder that's paired with itself is like `-`. However many posts there are, only those that
were renamed or deleted need a rule of their own:

    out/redirects example/blog/old.csv example/blog/new.csv --manual example/blog/manual.txt

```
7 old pages: 0 at the same address, 5 redirected by 5 rules, 2 unmatched.

Rules (the first that fits applies):
  /2021/11/30/cups/   -> /journal/porcelain/
  /2021/12/24/hours/  no redirect: unmatched
  /{n}/{n}/{n}/*/     -> /journal/*/ (by hand)
  /print/*.html       no redirect (by hand)
  /tag/*/             -> /journal/ (by hand)

Unmatched pages, by past visits:
  40  /2021/12/24/hours/  Christmas hours  nothing like it
   2  /print/tea.html     Tea              left unmatched by hand
```

Each distinct folder pairing is one rule, even if it fits no listed page. They come after the page
rules and before the prefix rules that the program finds. The deepest folder is first, and then OLD's
ASCII order decides. One that keeps names carries the visitor's query along, and one to a single page
drops it.

An address on the new site stays, and a pairing for a single address wins. For any other listed page,
the first folder pairing that fits decides, whatever the wording. One that keeps names leads to the new
address with the old one's query if the new listing has that, and else without it. If it has neither,
the page is judged as though no folder pairing fitted it.

The rules about hosts apply here too, and these are refused:

- A `*` that isn't the whole last name before the ending, a `*` in NEW alone, or an address with `*`
  and a query.
- `{n}` anywhere but as a whole name in a folder pairing's old folder. Write `%2A` or `%7B` for the
  real characters.
- A NEW that fits nothing in the new listing.
- Sending the root folder to one page.
- The same OLD with two different NEWs.
- Two pairings that keep names, where one's OLD takes in the whole of the other's NEW, unless that's
  within the subfolder that it leaves alone. That could make a loop.

## Pages that are gone for good

With `-`, the new site answers by itself, usually with a 404. To have the server answer 410 Gone, as for
the spam that a hacked site leaves in search engines, write `gone` in lower case in place of NEW:

    /offer.html  gone
    /pills/*/    gone

A `gone` line fits queries as a redirect does, and takes its place in the order as `-` does. So an
address on the new site stays, and `-` still means no redirect and no 410, even inside a folder that's
gone. A listed page that adds parameters to a single gone address is still judged by itself. The root
folder may be gone, and the same OLD with `gone` and with anything else is refused.

These pages are listed as unmatched, and are "gone by hand". Each line is a rule, except that a single
address needs none if a wider rule already gives it a 410. The program finds the same prefix rules as it
would with `-`.

## How pages are paired

**A page with text of its own goes to its copy,** whatever the points, if just one new page has the same
title, text and last name. That means the same words in the same order, leaving out the template's. The
last name is the last part of the address, with its query and without its ending. Live addresses, manual
pairings and index files come first.

Otherwise, a candidate gets up to 100 points for rare words in common, 30 for its title and address, and
30 for neighbors: pages that link to it or from it, and are themselves paired. The candidates are the
best ten that a search finds by wording and by name, and the pages with the same title and last name,
unless there are more than ten. If ten candidates are close, the pages next to the old page's neighbors'
successors are tried too. The best one is convincing if:

- it has at least 50 points, with at least 10 for wording;
- it leads the next best by at least 8;
- the old page isn't just a lookalike of another that fits better, as a withdrawn product may be; and
- where the old page has no text, or no more rare words than its title has, their names agree. That
  means that one title has all the rare words of the other, or one last name does. If both titles have
  numbers, those must be the same and in the same order, and likewise for both last names. A name that's
  only numbers agrees only with the very same name. A number on one side alone is fine.

Several old pages may have the same successor. An index file, such as `/shop/index.html`, goes to its
folder if that still exists, whatever its wording.

**A file that's listed without text,** such as a picture, is no candidate for a page, though you may pair
them by hand. An old file may go to a file or a page. An address is a file if its path ends in a dot and
then only letters and digits, with at least one letter, unless that ending is one of these, in any case:

    .html .htm .shtml .shtm .xhtml .phtml .php .php3 .php4 .php5
    .asp .aspx .jsp .jspx .jsf .cfm .cfml .cgi .pl .do .action

So `/v1.2` and `/get.php?file=a.pdf` are pages.

**A site's template is ignored.** That's each word on at least three pages and four fifths of either
site. Rows that are marked `gone` or `-`, files without text, and rows with neither title nor text don't
count toward that share, or toward how rare a page's words are. Bare rows of one kind can't be told
apart, so they do count for each other's names, as in a listing of only addresses.

## What the rules mean

The first rule that fits applies. `*` stands for one or more names, up to the address's ending, which
is a slash, an extension or nothing. So `/blog/*.html` fits `/blog/2019/tea.html`, and `/blog/*` fits
`/blog/tea`, but neither fits `/blog/tea/` or `/blog/tea.jpg`. "No redirect" is an exception to a
later rule. A move into a folder's own subfolder leaves that subfolder alone, and a rule that drops an
ending passes by a name with a dot of its own.

The program only makes a rule that sends a folder to one page, such as `/team/*.html -> /about/`, if
more than half of the addresses that it fits are redirected to that page. Each address that's in either
listing or is paired singly counts once, even if it's unmatched, exists on the new site or is taken
first by another rule. One that only adds parameters to another, such as `/a?page=2` beside
`/a`, is left out. A folder pairing needs no majority, and nor does a rule that keeps each page's name.

## Limits

### In your files

- A second `-m` replaces the first, so keep all of your pairings in one file.
- A column or key with another name is ignored. If your visits are under `views`, every page has none.
- A fragment is dropped, in a listing or a manual pairing, so `/#!/about` and `/#!/tea` are one page.
- If the old listing has only paths, there's no host to compare a manual pairing's with. OLD's host is
  then ignored, whichever site it names.
- A page whose last name has a dot, such as `/team/ann.lee`, may be taken for a file.

### Pages that can get the wrong successor

- A page that was removed can be matched with a near copy of itself, which the listings can't tell from
  an edited page, or with a huge page that has nearly all of its words. So can one that was both renamed
  and edited, in a catalog so large that each of its words is on hundreds of pages.
- A withdrawn page without text can go to a sibling if only one of them has a number (minutes-2023.pdf and
  minutes.pdf), or their dates are only in their folders, or are in words. So can one whose number was
  used again, as with /item/2/ and /blog/page/2/. List the text where you can, or pair these by hand.
- An old script or picture can go to a page by its name, as /js/menu.js does to /menu/.
- Unmarked spam with a title or text can't be told from a page. If it's over a fifth of the listing, it
  can hide the template and get pages matched on their footer, so mark it before you trust the pairs.
- Marking most of a section makes its shared wording count as rare. With 19 of 20 job ads gone, the last
  can go to a new page that has their common paragraph.

### Pages that can go unmatched

- A page without text stays unmatched if its numbers changed, even with the same title. That includes a
  new id, as from /node/17 to /p/18, a date in another order, and a number in the site's name.
- Two pages without text that were renamed may both stay unmatched if they have the same numbers in
  another order, such as 2023-04-05 and 2023-05-04. A sibling with other numbers only stops being a
  candidate where another has the old page's very last name.
- A page that the new listing has at both /story/ and /story/index.html may get no successor, since each
  fits as well as the other.

### In the rules

- Two pages can earn a large folder a rule that keeps names. That rule then also takes the addresses
  there that you didn't list, if they have the same ending.
- A prefix rule may send an unlisted address to a file, if several pages of its folder were paired with
  files.
- A gone folder is for one ending, so `/pills/*/ gone` doesn't fit /pills/a or /pills/a.html. On the other
  hand, `/* gone` also fits unlisted addresses under /.well-known/, which renewing a certificate may need.
- An address includes its query, so a live page with a query added counts as another address. With
  `/*/ gone`, a live /about/ stays, but `/about/?page=2` gets a 410 if it's in the old listing and not the
  new one.

### On the servers

- The Apache and nginx formats **haven't been run on the real servers,** so try them on a staging site.
- Each server limits the length of a line, which a very long address in a non-Latin script may pass.
- One escaped letter in an address, such as the `%63` in `/%63at`, lengthens every server rule with that
  letter.

## What's proved, and what's tested

`stet prove` checks the proofs, which cover every input. `stet test --scripts` runs the tests, which try
examples and made-up sites.

These are proved of the rules before they're printed, for any two sites and any manual pairings that
the program accepts, whenever a run finishes:

- Every matched old address goes to its chosen page, which is in the new listing and isn't redirected
  again.
- No address in the new listing is redirected or gets a 410.
- No rule that the program finds sends a folder to one page unless more than half of its addresses,
  counted as above, go there.
- These rules send no visitor round in circles, from any address and with any query. An address that's
  in neither listing may take several steps, and may end at a 404 or a 410.
- Pairings for single addresses always win. Every line of your manual pairings counts, apart from blank
  lines and comments, and no pairing is made up.
- Your manual pairings are refused if they have a mistake, and only then. The line that's named has one.
- Each distinct folder pairing is one rule. The first that fits decides a listed page as described
  above, and decides every address whose path is in none of the files.
- A page that's "gone by hand" gets a 410, and no address gets one unless a `gone` line fits it.
- Changing `-` to `gone` doesn't change where any address is redirected, provided that the program
  still finds the same pairs and prefix rules. That it does is only tested. The proof leaves out the
  rules that tagged addresses get, and those can change. With `/b /`, changing `/?gclid=1 -` to `gone`
  makes a listed `/b?gclid=1` drop its tag on the way to `/`.
- No page rule repeats what a wider rule already does to its address.
- If the old listing names a host, no pairing comes from a line whose old address names another.
- An old page that you didn't pair by hand is redirected only if it's an index file whose folder still
  exists, or its best candidate was found to be its copy or is convincing, as "How pages are paired"
  defines that.
- No page in the old listing goes to a file that's listed without text, unless a manual pairing fits it.
  Telling files from pages is only tested.
- The list of unmatched pages has each of them once and no other page, with the visits that the
  listing gave it, the most visited first.

**The proofs see the old listing once its tracking tags are dropped.** Dropping them, and that a tagged
address goes where its page does, are only tested.

**It isn't proved that a page's successor is the right one,** or that a page with a good successor is
matched at all, so read `--format pairs` before you launch. Finding templates, copies and candidates,
working out their points and checking for lookalikes, names and numbers are only tested, as is carrying
those to the page's verdict. Drawn sites test that a page goes to its one copy, that pictures, bare rows
and marked spam change no page's points, and that a page without text never goes to one with other
numbers.

**The proofs stop before anything is printed.** The report and the servers' text are only tested, by
small emulators in test/ that use Python's regular expressions. They try each pair of endings, each
way that two folders can nest, each punctuation mark in each part of a rule, and random redesigns
with page rules, folder pairings, merges and queries. All three formats have to take each listed
address where it belongs, agree on nearby addresses that nobody listed, stay on the visitor's host and
come to an end. They have to give a 410 just where a plain model does, and to redirect everyone alike
with `-` in place of `gone`.

These are only tested too:

- Reading the listings, reading an address there or in a manual pairing, and telling when two
  spellings are the same address or the same host.
- Reading `*` and `{n}`, which addresses a folder pairing fits, which of two pairings comes first, and
  which two are refused as a possible loop. The scripts compare those with a plain model. That no loop
  gets through is proved.
- That a comment among the manual pairings doesn't change which spellings the servers' rules accept.
- That the list is short, that a folder with a majority gets its rule if that saves a line, and that a
  rule that the program finds does to an unlisted address what "What the rules mean" says.

One thing that the proofs rely on is checked as the program runs: a rule's folder ends with a slash.
