# Reviews

Each review describes the commit that it names. Bugs 1 to 4 have since been fixed, as have points 1 and 7
for tracking tags, and point 10 for a page with just one copy.

## 2027-01-09, at 17ed78d

Two bugs, both in pairing pages by their wording. None was found in `gone` itself.

### Bug 1: in a large catalog, pages are sent to the wrong product though each has an exact copy

A parts shop has a page for each make, part, year and trim, with a blurb for each of the four. The
redesign only changes the addresses. This writes both listings:

```python
import itertools, json
for name, form in [("old", "/parts/%s.html"), ("new", "/shop/%s/")]:
    with open(name + ".jsonl", "w") as listing:
        for digits in itertools.product(range(10), repeat=4):
            words = [f"{a}{n}" for a, n in zip(["make", "part", "year", "trim"], digits)]
            text = " ".join(f"{w} {w}a {w}b {w}c." for w in words)
            page = {"address": form % "-".join(words), "title": " ".join(words), "text": text}
            print(json.dumps(page), file=listing)
```

**Right answer:** all 10,000 pages go to their copies, by the one rule `/parts/*.html -> /shop/*/`. Each
has just one new page with the same title, text and last name. README.md says that the candidates are
the ten best by wording and the ten best by name, and no page is better at either than the copy.

**What `redirects old.jsonl new.jsonl` did:** 10 pages went to their copies, 270 were unmatched, and
**9,720 were "matched" with another product,** with exit code 0 and no warning:

    10,000 old pages: 0 at the same address, 9,730 redirected by 9,730 rules, 270 unmatched.
      /parts/make7-part3-year5-trim2.html  -> /shop/make0-part3-year5-trim2/

With 7 trims (7,000 pages), 3,456 were wrong. Most other large catalogs that I tried had no wrong pair,
but left half or more of their exact copies unmatched. 30 makes, 30 parts and 20 years left 9,000 of
18,000 as "another page fits as well". With 5 trims (5,000 pages), or with a stock number in each
page's text, every pair was right.

### Bug 2: listing spam or pictures gets removed pages matched on their footer or site name alone

This is the ticket's hacked site. The old footer became the new contact page, and the whisk and the
vacancy were removed:

```python
import csv
footer = ("Quay Tea Limited, 14 Harbour Road, Falmouth, Cornwall. Telephone 01326 555012. "
          "Open Monday to Saturday, nine until five.")
pages = [("Lapsang", "Smoked over pinewood fires."), ("Sencha", "Steamed green needles from Shizuoka."),
         ("Kettle", "Cast iron with enamel lining."), ("Whisk", "Bamboo prongs for frothing matcha."),
         ("Vacancy", "Weekend barista wanted.")]
old = [(f"/{title.lower()}.html", title, f"{text} {footer}") for title, text in pages]
old += [(f"/pills/p{n}/", "", "") for n in range(300)]
new = [(f"/shop/{title.lower()}/", title, text) for title, text in pages[:3]]
new += [("/contact/", "Contact", footer)]
for name, rows in [("old.csv", old), ("new.csv", new)]:
    with open(name, "w") as listing:
        csv.writer(listing).writerows([("address", "title", "text"), *rows])
with open("manual.txt", "w") as manual:
    print("/pills/*/ gone", file=manual)
```

**Right answer:** the three products that survive go to /shop/, and the whisk and the vacancy
stay unmatched, as they do without the 300 spam rows. Those two share nothing with /contact/ but the
footer that's on every real old page, and SPEC.md says that a page without a convincing successor
stays unmatched. The spam has no text, and is already gone by hand.

**What `redirects old.csv new.csv -m manual.txt` did:** the reverse. All three products were unmatched
("another page fits as well"), and both removed pages were redirected, with no warning:

      /vacancy.html  -> /contact/
      /whisk.html    -> /contact/

Twenty spam rows are enough to redirect the vacancy, and spam with text does the same. So do pictures,
which README.md asks for ("List everything that the new site serves"). Take listings with only titles,
such as "Whisk | Quay Tea Company, Falmouth", for Lapsang, Sencha, Kettle and, on the old site alone,
Whisk, and a home page titled "Quay Tea Company, Falmouth". /whisk.html is rightly unmatched. Add
/img/p0.jpg to /img/p29.jpg to both listings, and it's "matched" with `/`. All of this keeps to the
letter of NOTES.md's line on templates, but breaks its rule 3.

### For the owner to decide

These look deliberate or are documented, but each could hurt. I tried each one.

1. **A live page with a query can get a 410.** With `/*/ gone`, a live /about/, and
   `/about/?utm_source=mail` in the old listing, that newsletter link gets a 410, though
   `?utm_source=x` gets the page. With `/about.html /about/` too, `/about.html?utm_source=mail` is
   redirected into that 410. Listings from analytics are full of such addresses. Should they be left alone?
2. **A live page whose address has a query is only safe in that exact order.** With `/*/ gone` and a live
   `/shop/?a=1&b=2`, both `/shop/?b=2&a=1` and `/shop/?utm=1&a=1&b=2` get a 410.
3. **A gone folder is for one ending.** `/pills/*/ gone` gives no 410 to /pills/ itself, /pills/a or
   /pills/a.html, and nothing says so unless those are listed. The other way round, `/* gone` gives a 410 to
   /about when the live page is /about/, and to /.well-known/acme-challenge/abc, which renewing a
   certificate may need. That line does get the note about the whole site.
4. **A fragment in a manual pairing is dropped without a word.** `/team.html /about/#team` redirects to
   /about/, and `/faq.html#spam gone` gives all of /faq.html a 410.
5. **A long address makes a long line, with no warning.** One of 170 Japanese characters, as spam may
   have, makes an nginx line of 4,131 bytes, and 345 make an Apache line of 8,331. As I recall, their
   limits are about 4,096 and 8,192, and one such line stops the whole file from loading.
6. **A file can be matched with a page by its name.** Without text, /js/menu.js goes to /menu/.

### What else was tried, and held

- 1,200 random sites with `gone`, `-`, queries and awkward characters. The report and both servers'
  emulators agreed, no live address was captured, and `-` in place of `gone` changed no redirect.
- Byte order marks, CR line ends, broken quotes, ragged rows, other separators, odd JSON, odd addresses,
  and listings that were piped, linked or cut short. Each was read rightly or refused by line, except
  that a CSV file can be cut short where nothing shows it.
- 50,000 `gone` lines, 5,000 gone folders or 2,000 moved ones over 50,000 pages, and crawler traps
  1,000 names or parameters deep. Each took under 5 seconds.

Apache and nginx weren't available, so their text has still only met the emulators in test/.

## 2027-01-09, a second look, at 8c10896

The review above mostly used pages with text, so this one began with those that have none. It found two
more bugs in pairing. Neither needs a large site or a footer, and the two above are still open.

### Bug 3: pages that survive are redirected to their pictures

The old site is already down, so its listing has only addresses and titles. The new listing has text,
and "everything that the new site serves", as README.md asks. Each post's picture is named after it:

```sh
cat > old.csv <<END
address,title
/blog/brewing-sencha.html,Brewing sencha
/blog/seasoning-kettles.html,Seasoning kettles
/blog/storing-oolong.html,Storing oolong
END
cat > new.csv <<END
address,title,text
/journal/brewing-sencha/,Brewing sencha,Let boiled water cool for five minutes and pour it gently over two spoons of leaves. Wait sixty seconds before serving.
/journal/seasoning-kettles/,Seasoning kettles,Simmer spent leaves in cast iron until a dark film forms inside. Dry the pot on low heat after every use.
/journal/storing-oolong/,Storing oolong,Keep an airtight tin away from sunlight and strong smells. Roasted kinds last several years but greener ones fade by spring.
/uploads/brewing-sencha.jpg,,
/uploads/seasoning-kettles.jpg,,
/uploads/storing-oolong.jpg,,
END
redirects old.csv new.csv
```

**Right answer:** `/blog/*.html -> /journal/*/`, which is what it prints without the three pictures. Each
post is on the new site with the same title and the same last name, and someone who follows a link to an
article doesn't want a JPEG.

**What it did:** it sent the whole blog to the pictures for good, with exit code 0 and no warning:

    3 old pages: 0 at the same address, 3 redirected by 1 rule, 0 unmatched.
      /blog/*.html  -> /uploads/*.jpg

Every post went to its picture in blogs of 5, 20, 200 and 2,000 posts, of 30 or 300 words each, and also
when the old listing had only addresses. With text in the old listing, all were right. This isn't bug 2,
since these pages have no template. Nor is it point 6 above, since here the real successor is listed.

### Bug 4: a removed file is redirected to one with another date or version

A council's minutes for 3 March and 5 April were withdrawn, and the rest moved:

```sh
echo address | tee old.csv > new.csv
for day in 2023-01-17 2023-02-21 2023-03-28 2023-05-04 2023-06-13 2024-07-09 2024-08-20; do
  echo /files/minutes-$day.pdf >> old.csv
  echo /uploads/minutes-$day.pdf >> new.csv
done
printf '/files/minutes-%s.pdf\n' 2023-03-03 2023-04-05 >> old.csv
redirects old.csv new.csv
```

**Right answer:** those two stay unmatched, and are shown. Nothing is known of them but their names, which
give other dates, and SPEC.md says that a page without a convincing successor stays unmatched. Each of the
new files is also plainly the successor of another old one, with the very same name.

**What it did:** it said "0 unmatched", and gave each the minutes of another meeting:

      /files/minutes-2023-03-03.pdf  -> /uploads/minutes-2023-03-28.pdf
      /files/minutes-2023-04-05.pdf  -> /uploads/minutes-2023-05-04.pdf

Of ten years of weekly bulletins, named as `bulletin-02-08-15.pdf`, I removed every tenth, and 11 of those
52 went to another week's. With all of them kept, 60 of the 520 were unmatched though their names hadn't
changed. Versions go the same way: a removed tool-1.1.zip and tool-1.2.zip both went to tool-2.1.zip. A
number alone can be enough, too. In listings of bare addresses, `/item.php?id=2` to `10` went to
/blog/page/2/ to /blog/page/10/. All of this keeps to the letter of README.md's rule on names, but breaks
rule 3 of NOTES.md.

### For the owner to decide

These look deliberate or are documented, but each could hurt. I tried each one.

7. **Listing a link with a tracking tag can break it.** With `/about.html /story/`, a listed
   `/about.html?utm_source=mail` that has no text gets "no redirect: unmatched", and so a 404. If it
   weren't listed, it would be redirected. With text, it can go to another page than the one that you
   chose by hand. Should such an address follow its page, unless it has wording of its own?
8. **A second `-m` drops the first file without a word.** With `-m gone.txt -m manual.txt`, a page that's
   gone in the first was redirected by its name. Should both be read, or the command refused?
9. **A column or key with another name is ignored without a word.** With `Views` in a CSV file, or
   `"Visits"` in JSON, every page has 0 visits, so the unmatched pages aren't in order of visits. With
   `Title 1` and `Page text`, exact copies are "nothing like it".
10. **Exact copies go unmatched if they have close variants.** Of 30 products in four colors, each with
    80 words that the colors share, all 120 were "another page fits as well", though each kept its title,
    text and last name. So is a page that the new listing has as both /story/ and /story/index.html.
11. **Addresses that differ after `#` become one page, and only the longest text is kept.** For a one-page
    redesign that's listed as `/#about` and `/#tea`, the old about page is unmatched. An old site of
    `/#!/about` and `/#!/tea` is reported as "1 old page", with nothing unmatched.
12. **Two pages can decide for a folder of any size.** When 100,000 books moved from /books/ into a folder
    for each author, two to an author, one author's folder got a rule, to save one line in 100,000. It sends
    every book that the crawl missed to that author. That run also took 77 seconds, against 19 for half as
    many books, and 2 with one book to an author.
13. **One escaped address lengthens every rule,** which makes point 5 likelier. A spam address spelled
    `/%63%68%65…` turns each of its letters, wherever it appears, into 14 bytes such as `(?:c|(?i:%63))`.

### What else was tried, and held

- Blogs with tag and archive pages that repeat their posts, a site in two languages with a footer for
  each, up to 300 pages merged into one, and variants whose links changed. None had a wrong pair.
- 50,000 identical pages, 50,000 queries on one path, and 20,000 pages with 300 links each took 5 seconds
  or less. 20,000 pages of Chinese took 15, and 20,000 folder pairings took 41.
- The real PCRE2 library, which both servers use, compiled 128 patterns of each format, with every
  punctuation mark. It agreed with Python's on 578 requests, two of them about 7,800 bytes long.

Apache and nginx themselves still weren't available.
