#!/usr/bin/env python3
"""Redesigns a made-up site whose right answers are known, and scores the built program, $PROGRAM.

An argument sets the number of pages.
"""
import collections
import itertools
import random
import sys
import time

import emulators
from program import Program, rows_of

PAGE_COUNT = int(sys.argv[1]) if len(sys.argv) > 1 else 5000
rng = random.Random(1)
VOCABULARY = [f"w{n}" for n in range(50_000)]
ZIPF = list(itertools.accumulate(1 / rank for rank in range(1, len(VOCABULARY) + 1)))
FATES = {"moved": 70, "renamed": 6, "rewritten": 6, "merged": 6, "kept": 4, "deleted": 8}


def prose(count):
    return rng.choices(VOCABULARY, cum_weights=ZIPF, k=count)


def edited(words, share):
    return [new if rng.random() < share else old for old, new in zip(words, prose(len(words)))]


sidebars = [prose(60) for _ in range(20)]
old, new, truth, fates = {}, {}, {}, {}
for n in range(PAGE_COUNT):
    section = n % len(sidebars)
    address = f"/s{section}/p{n}.html"
    title, body = rng.sample(VOCABULARY, 3), prose(rng.randint(30, 500))
    old[address] = (title, sidebars[section] + body)
    fate = fates[address] = rng.choices(list(FATES), FATES.values())[0]
    target = truth[address] = {
        "moved": f"/section{section}/p{n}/",
        "renamed": f"/other/r{n}/",
        "rewritten": f"/other/r{n}/",
        "merged": f"/guides/g{n // 60}/",
        "kept": address,
        "deleted": None,
    }[fate]
    if fate == "deleted":
        new[f"/section{section}/fresh{n}/"] = (prose(3), sidebars[section] + prose(200))
    elif fate == "merged":
        new.setdefault(target, (prose(3), []))[1].extend(edited(body, 0.1))
    else:
        share = 0.4 if fate == "rewritten" else 0.05
        new[target] = (edited(title, share), sidebars[section] + edited(body, share))

addresses = list(old)
old_links = {address: rng.sample(addresses, 4) for address in addresses}
new_links = collections.defaultdict(list)
for address, links in old_links.items():
    new_links[truth[address]] += [truth[link] for link in links[:3] if truth[link]]


def listing(pages, links):
    footer, menu = prose(40), list(pages)[:8]
    return [
        {"address": a, "title": " ".join(title), "text": " ".join(body + footer), "links": menu + links[a]}
        for a, (title, body) in pages.items()
    ]


program = Program(listing(old, old_links), listing(new, new_links))


def timed(output_format):
    started = time.monotonic()
    output = program.run(output_format)
    print(f"{output_format}: {time.monotonic() - started:.1f} s")
    return output


def successors(pairs):
    return {row["old"]: row["new"] or None for row in rows_of(pairs)}


def check_sample(config, wanted):
    """Checks that nginx's rules do what's wanted to some old pages, and leave some new ones alone."""
    follow = emulators.nginx(config)
    for address in rng.sample(addresses, 200):
        assert follow(address) == wanted[address], address
    for address in rng.sample(list(new), 200):
        assert follow(address) is None, address


chosen = successors(timed("pairs"))
assert chosen.keys() == old.keys()
wrong = [address for address, target in chosen.items() if target and target != truth[address]]
missed = [address for address in old if not chosen[address] and truth[address] not in (None, address)]
print(f"wrong: {wrong}, missed: {collections.Counter(fates[address] for address in missed)}")
assert not wrong
assert len(missed) <= PAGE_COUNT // 100

config = timed("nginx")
assert config.count("$1") == len(sidebars), "each section has one prefix rule"
check_sample(config, chosen)

# A folder pairing takes the place of each section's rule, and many more fit no listed page.
sections = [(f"/s{n}/*.html", f"/section{n}/*/") for n in range(len(sidebars))]
program.pair(sections + [(f"/x{n}/{{n}}/*/", "/section0/*/") for n in range(PAGE_COUNT // 10)])
pairs = timed("pairs")
by_hand = {row["old"]: row["new"] for row in rows_of(pairs) if row["verdict"] == "paired by hand"}
assert by_hand == {address: truth[address] for address in old if fates[address] == "moved"}

config = timed("nginx")
assert config.count("$1") == len(sidebars) + PAGE_COUNT // 10
check_sample(config, successors(pairs))

# Half of the sections are gone, and so is each deleted page. With - in their place, the pairs are alike.
sources = [f"/s{n}/*.html" for n in range(0, len(sidebars), 2)]
sources += [address for address in old if fates[address] == "deleted"]
sheets = []
for word in ["-", "gone"]:
    program.pair((source, word) for source in sources)
    sheets.append(timed("pairs"))
assert sheets[1] == sheets[0].replace("left unmatched by hand", "gone by hand")

chosen = successors(sheets[1])
for n, address in enumerate(addresses):
    if fates[address] == "deleted" or n % 2 == 0 and fates[address] != "kept":
        chosen[address] = emulators.GONE
check_sample(timed("nginx"), chosen)
