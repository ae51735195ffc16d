# Reviews

## 2027-01-09, at 17ed78d

Two bugs, both in pairing pages by their wording. None was found in `gone` itself.

### Bug 1: in a large catalog, pages are sent to the wrong product though each has an exact copy

A parts shop has a page for each make, part, year and trim, with a blurb for each of the four. The
redesign only changes the addresses. This writes both listings:

```python
import itertools, json
for name, form in [("old", "/parts/%s.html"), ("new", "/shop/%s/")]:
    with open(name + ".jsonl", "w") as listing:
        for digits in itertools.product(range(10), repeat=4):
            words = [f"{a}{n}" for a, n in zip(["make", "part", "year", "trim"], digits)]
            text = " ".join(f"{w} {w}a {w}b {w}c." for w in words)
            page = {"address": form % "-".join(words), "title": " ".join(words), "text": text}
            print(json.dumps(page), file=listing)
```

**Right answer:** all 10,000 pages go to their copies, by the one rule `/parts/*.html -> /shop/*/`. Each
has just one new page with the same title, text and last name. README.md says that the candidates are
the ten best by wording and the ten best by name, and no page is better at either than the copy.

**What `redirects old.jsonl new.jsonl` did:** 10 pages went to their copies, 270 were unmatched, and
**9,720 were "matched" with another product,** with exit code 0 and no warning:

    10,000 old pages: 0 at the same address, 9,730 redirected by 9,730 rules, 270 unmatched.
      /parts/make7-part3-year5-trim2.html  -> /shop/make0-part3-year5-trim2/

With 7 trims (7,000 pages), 3,456 were wrong. Most other large catalogs that I tried had no wrong pair,
but left half or more of their exact copies unmatched. 30 makes, 30 parts and 20 years left 9,000 of
18,000 as "another page fits as well". With 5 trims (5,000 pages), or with a stock number in each
page's text, every pair was right.

### Bug 2: listing spam or pictures gets removed pages matched on their footer or site name alone

This is the ticket's hacked site. The old footer became the new contact page, and the whisk and the
vacancy were removed:

```python
import csv
footer = ("Quay Tea Limited, 14 Harbour Road, Falmouth, Cornwall. Telephone 01326 555012. "
          "Open Monday to Saturday, nine until five.")
pages = [("Lapsang", "Smoked over pinewood fires."), ("Sencha", "Steamed green needles from Shizuoka."),
         ("Kettle", "Cast iron with enamel lining."), ("Whisk", "Bamboo prongs for frothing matcha."),
         ("Vacancy", "Weekend barista wanted.")]
old = [(f"/{title.lower()}.html", title, f"{text} {footer}") for title, text in pages]
old += [(f"/pills/p{n}/", "", "") for n in range(300)]
new = [(f"/shop/{title.lower()}/", title, text) for title, text in pages[:3]]
new += [("/contact/", "Contact", footer)]
for name, rows in [("old.csv", old), ("new.csv", new)]:
    with open(name, "w") as listing:
        csv.writer(listing).writerows([("address", "title", "text"), *rows])
with open("manual.txt", "w") as manual:
    print("/pills/*/ gone", file=manual)
```

**Right answer:** the three products that survive go to /shop/, and the whisk and the vacancy
stay unmatched, as they do without the 300 spam rows. Those two share nothing with /contact/ but the
footer that's on every real old page, and SPEC.md says that a page without a convincing successor
stays unmatched. The spam has no text, and is already gone by hand.

**What `redirects old.csv new.csv -m manual.txt` did:** the reverse. All three products were unmatched
("another page fits as well"), and both removed pages were redirected, with no warning:

      /vacancy.html  -> /contact/
      /whisk.html    -> /contact/

Twenty spam rows are enough to redirect the vacancy, and spam with text does the same. So do pictures,
which README.md asks for ("List everything that the new site serves"). Take listings with only titles,
such as "Whisk | Quay Tea Company, Falmouth", for Lapsang, Sencha, Kettle and, on the old site alone,
Whisk, and a home page titled "Quay Tea Company, Falmouth". /whisk.html is rightly unmatched. Add
/img/p0.jpg to /img/p29.jpg to both listings, and it's "matched" with `/`. All of this keeps to the
letter of NOTES.md's line on templates, but breaks its rule 3.

### For the owner to decide

These look deliberate or are documented, but each could hurt. I tried each one.

1. **A live page with a query can get a 410.** With `/*/ gone`, a live /about/, and
   `/about/?utm_source=mail` in the old listing, that newsletter link gets a 410, though
   `?utm_source=x` gets the page. With `/about.html /about/` too, `/about.html?utm_source=mail` is
   redirected into that 410. Listings from analytics are full of such addresses. Should they be left alone?
2. **A live page whose address has a query is only safe in that exact order.** With `/*/ gone` and a live
   `/shop/?a=1&b=2`, both `/shop/?b=2&a=1` and `/shop/?utm=1&a=1&b=2` get a 410.
3. **A gone folder is for one ending.** `/pills/*/ gone` gives no 410 to /pills/ itself, /pills/a or
   /pills/a.html, and nothing says so unless those are listed. The other way round, `/* gone` gives a 410 to
   /about when the live page is /about/, and to /.well-known/acme-challenge/abc, which renewing a
   certificate may need. That line does get the note about the whole site.
4. **A fragment in a manual pairing is dropped without a word.** `/team.html /about/#team` redirects to
   /about/, and `/faq.html#spam gone` gives all of /faq.html a 410.
5. **A long address makes a long line, with no warning.** One of 170 Japanese characters, as spam may
   have, makes an nginx line of 4,131 bytes, and 345 make an Apache line of 8,331. As I recall, their
   limits are about 4,096 and 8,192, and one such line stops the whole file from loading.
6. **A file can be matched with a page by its name.** Without text, /js/menu.js goes to /menu/.

### What else was tried, and held

- 1,200 random sites with `gone`, `-`, queries and awkward characters. The report and both servers'
  emulators agreed, no live address was captured, and `-` in place of `gone` changed no redirect.
- Byte order marks, CR line ends, broken quotes, ragged rows, other separators, odd JSON, odd addresses,
  and listings that were piped, linked or cut short. Each was read rightly or refused by line, except
  that a CSV file can be cut short where nothing shows it.
- 50,000 `gone` lines, 5,000 gone folders or 2,000 moved ones over 50,000 pages, and crawler traps
  1,000 names or parameters deep. Each took under 5 seconds.

Apache and nginx weren't available, so their text has still only met the emulators in test/.
