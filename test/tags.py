#!/usr/bin/env python3
"""Adds tracking tags to made-up old listings, and checks that $PROGRAM redirects everyone as before.

An argument sets the number of random sites.
"""
import random
import sys

from emulators import FORMATS
from program import Program

SITE_COUNT = int(sys.argv[1]) if len(sys.argv) > 1 else 150
TAGS = ["utm_source=mail", "utm_", "gclid=7", "fbclid", "msclkid=a"]

# None of these ends in a tag, so each makes a page of its own.
QUERIES = ["?id=1", "?utm_source=mail&id=1", "?UTM_source=mail", "?gclid2=7", "?utm=1", "?x=utm_"]


def with_tags(address, tags):
    return address + ("&" if "?" in address else "?") + "&".join(tags) if tags else address


def listing(rows):
    return [
        {"address": address, "text": text, "links": " ".join(links), "visits": visits}
        for address, text, links, visits in rows
    ]


def printed(old, new, manual):
    """Returns the text of the pairs, and of each format."""
    program = Program(listing(old), listing(new), as_sheets=True)
    program.pair(manual.items())
    return [program.run("pairs"), *program.rules()]


def check(rng):
    """Returns whether a tagged address needed a rule of its own."""
    paths = [f"/{folder}/p{n}/" for folder in "ab" for n in range(4)]
    pages = sorted({rng.choice(paths) + rng.choice(["", rng.choice(QUERIES)]) for _ in range(12)})
    old = [(page, f"x{n} y{n} z{n}", rng.sample(pages, 2), 9) for n, page in enumerate(pages)]
    moves = {page: rng.choice(["", "/new", "/new"]) + page for page in pages if rng.random() < 0.8}
    new = [
        (moves[page], text, [moves[link] for link in links if link in moves], 0)
        for page, text, links, _ in old
        if page in moves
    ]

    # These tagged addresses are live or paired by hand, and so are pages of their own.
    separate = {with_tags(rng.choice(pages), [rng.choice(TAGS[:2])]) for _ in range(rng.randint(0, 4))}
    new += [(address, "", [], 0) for address in ["/", *sorted(separate)[::2]]]
    old += [(address, "", [], 3) for address in sorted(separate) if rng.random() < 0.5]
    live = {row[0] for row in new}
    manual = {
        source: rng.choice(["-", "gone", "/"])
        for source in [*sorted(separate), rng.choice(pages), rng.choice(["/a/*/", "/c/*/"])]
        if source not in live
    }

    def tagged(address):
        longer = with_tags(address, rng.choices(TAGS, k=rng.randint(0, 2)))
        return address if address in separate or longer in separate else longer

    # Each row is split in two, either of which may have tags, as may the links.
    tagged_old, origins = [], {}
    for page, text, links, visits in old:
        for row in [(text, list(map(tagged, links)), 1), ("", [], visits - 1)]:
            origins[address := tagged(page)] = page
            tagged_old.append((address, *row))
    rng.shuffle(tagged_old)

    plain, texts = printed(old, new, manual), printed(tagged_old, new, manual)
    assert texts[0] == plain[0], f"\n{texts[0]}\n{plain[0]}"
    for read, text, plain_text in zip(FORMATS, texts[1:], plain[1:]):
        follow, follow_plain = read(text), read(plain_text)
        for address in [*pages, *separate, *live]:
            assert follow(address) == follow_plain(address), f"{address}\n{texts[1]}"

        # The tags may be carried along.
        for address, page in origins.items():
            end = follow_plain(page)
            tags = address[len(page) + 1 :].split("&")
            carried = end and with_tags(end, tags)
            assert follow(address) in (end, carried), f"{address}\n{texts[1]}"

    begins_with_separate = any(a.startswith(f"{b}&") for a in origins for b in separate)
    assert texts == plain or begins_with_separate, f"\n{texts[1]}\n{plain[1]}"
    return texts != plain


assert {check(random.Random(seed)) for seed in range(SITE_COUNT)} == {False, True}
