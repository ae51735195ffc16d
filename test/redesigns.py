#!/usr/bin/env python3
"""Makes up many small redesigns, and checks the text that the built program, $PROGRAM, prints.

A redesign is a dict from each old address to its successor or None, and a list of other new pages.
An argument sets the number of random ones.
"""
import itertools
import random
import string
import sys

import emulators
from browser import next_request, plainest, spellings
from program import Program, bare

ENDINGS = ["", "/", ".html", ".php"]
TANGLE_COUNT = int(sys.argv[1]) if len(sys.argv) > 1 else 100


def printed(pairs, live, plain_files):
    """The text of each format, with every pair made by hand."""

    def written(address, file):
        spelled = plainest(address) if file in plain_files else address
        return "https://example.com" + (spelled.replace("*", "%2A") if file == "manual" else spelled)

    old = [written(address, "old") for address in ["/", *pairs]]
    new = [written(address, "new") for address in live]
    program = Program(bare(old), bare(new))
    program.pair((written(a, "manual"), b and written(b, "manual")) for a, b in pairs.items())
    return program.rules()


def near_misses(address):
    """Addresses that a careless pattern for this one would get wrong."""
    path, mark, query = address.partition("?")
    stem, ending = emulators.split_ending(path)
    folder = stem.rpartition("/")[0]
    names = ["x", "v1.2", "a/x", "b/x", "x.y/z", "", "/x", "x/", ".", ".."]
    return [
        *(f"{folder}/{name}{ending}" for name in names),
        *(f"{stem or '/'}{other}" for other in ENDINGS + [".png"]),
        *(f"{path}?{other}" for other in ["utm=a/b.html", f"{query}&utm=1", f"utm=1&{query}"]),
        f"/x{address}",
        f"{address}x",
        f"{path}?",
        address.swapcase(),
        address.replace(".", "x"),
    ]


def check(pairs, others=(), plain_files=()):
    """Returns the rows of the report's rules, and a function that follows them to the end."""
    live = sorted({"/", *others, *filter(None, pairs.values())})
    pairs = {source: target for source, target in pairs.items() if source not in live}
    wanted = {**pairs, **dict.fromkeys(live)}
    texts = printed(pairs, live, plain_files)
    step = emulators.stepper(texts)

    def journey(request):
        visited = emulators.journey(step, request, texts[0])
        assert step(visited[-1]) is None, f"nothing is gone, but {visited} gets a 410\n{texts[0]}"
        return visited

    for address, target in wanted.items():
        for request in spellings(address):
            end = step(request)
            assert end == (target and plainest(target)), f"{request} leads to {end}\n{texts[0]}"

    for address in sorted({miss for listed in wanted for miss in near_misses(listed)}):
        if next_request(f"/.{address}") == address.removesuffix("?"):  # A browser would send it.
            journey(address)

    return emulators.report_rows(texts[0]), journey


def check_each_shape():
    """Moves or merges a folder, between every two endings and every way that folders can nest."""
    folders = [
        ("/blog/", "/news/"),
        ("/blog/", "/blog/"),
        ("/blog/", "/blog/v1/"),
        ("/blog/v1/", "/blog/"),
        ("/", "/en/"),
        ("/en/", "/"),
        ("/blog/", "//"),
        ("//", "/news/"),
    ]
    for (source, target), before, after in itertools.product(folders, ENDINGS, ENDINGS):
        if (source, before) == (target, after):
            continue
        pages = [f"{source}{name}{before}" for name in ["a", "b", "c", "d", "2019/e", "2020/f"]]
        moved = {page: target + page[len(source) :].removesuffix(before) + after for page in pages}
        merged = dict.fromkeys(pages, f"{target}all{after}" + ("?p=1" if after == ".php" else ""))
        for pairs in [moved] if source == "/" else [moved, merged]:
            gone = {f"{source}gone{before}": None}
            rows, _ = check(pairs | gone, [f"{source}logo.png", f"{source}kept{before}"])
            assert any("*" in row[0] for row in rows), f"no prefix rule was tried: {pairs}"


def check_each_character():
    """Puts each awkward character in each part of a rule."""
    escapes = [f"%{ord(char):02X}" for char in string.punctuation + " \n" if char not in "-._"]
    for text in [*escapes, *"-._", "%C3%A9", "%241", "%251", "%7B2%7D", "%5Cd"]:
        odd = f"a{text}b"
        pairs = {
            f"/{odd}": f"/page/{odd}",
            f"/{text}x": f"/page?{odd}",
            f"/item?{odd}": "/page/",
            f"/item?id={text}": f"/page/{odd}?id={text}",
        }
        for name in "xyz":
            pairs[f"/blog/{odd}/{name}.{odd}"] = f"/news/{odd}/{name}.{odd}2"
            pairs[f"/docs/{name}/"] = f"/docs/{odd}/{name}/"
            pairs[f"/team/{name}{text}/"] = f"/about/{odd}"
        rows, _ = check(pairs, ["/ab", "/aab", "/axb", "/a", "/b", "/item?ab", "/docs/ab/x"])
        assert sum("*" in row[0] for row in rows) == 3, rows

    # Each of these is a different address from its escape.
    for start, char in [("/a", "/"), ("/a", "?"), ("/a", "%"), *(("/a?x", char) for char in "&+;=")]:
        twins = [f"{start}{char}20", f"{start}%{ord(char):02X}20"]
        for gone, live in itertools.permutations(twins):
            check({gone: "/page/"}, [live])


def check_each_spelling():
    """An address works as it's written, with any character escaped, whichever file has it so."""
    for text in ["%", "%z", "%2z", *(f"%{code:02x}" for code in range(0x20, 0x81))]:
        odd = f"x{text}y"
        pairs = {f"/{odd}": "/page/", f"/item?{odd}": "/page/", "/item": "/shop/"}
        for name in ["a", "b", "c", "d", odd]:
            pairs[f"/blog/{name}"] = f"/news/{plainest(name)}"
            pairs[f"/docs/{odd}/{name}.{odd}"] = "/about/"
        check(pairs, plain_files=["old"])
        check(pairs, plain_files=["manual"])
        check({plainest(a): b for a, b in pairs.items()}, [f"/blog/{odd}2", f"/item?{odd}2"])


def check_swaps():
    """Two folders trade places. A rule for the whole site pays for the exceptions of one of them."""
    for before, after in itertools.product(ENDINGS, ENDINGS):
        pairs = {f"/{n}{end}": f"/c/{n}{end}" for n in range(9) for end in [before, after]}
        for n in range(3):
            pairs[f"/a/there{n}{before}"] = f"/b/there{n}{after}"
            pairs[f"/b/back{n}{after}"] = f"/a/back{n}{before}"
        check(pairs)


def check_chain():
    """One visitor meets two moves, a merge, and then a page rule for the query that they brought."""
    pairs = {"/about?p=1": "/about?page=1"}
    for n in range(3):
        pairs |= {f"/a/{n}": f"/c/{n}", f"/c/b/{n}x": f"/d/{n}x", f"/d/team/{n}": "/about"}
    _, journey = check(pairs)
    stops = ["/a/b/team/x?p=1", "/c/b/team/x?p=1", "/d/team/x?p=1", "/about?p=1", "/about?page=1"]
    assert journey(stops[0]) == stops


def check_tangle(rng):
    """With so few folders, sections move into each other, among merges, page rules and queries."""
    folders = rng.sample(["/", "/a/", "/b/", "/a/a/", "/a/b/", "/b/a/", "/b/a/b/"], 4)
    tails = rng.sample(ENDINGS, rng.randint(1, 2))
    queries = ["", "", "?p=1", "?p=1&q", "?q"]
    pairs = {}
    for section in range(rng.randint(2, 5)):
        source, target = [f"{rng.choice(folders)}#{rng.choice(tails)}" for _ in range(2)]
        is_merge, query = rng.random() < 0.3, rng.choice(queries)
        for page in range(rng.choice([2, 4, 8, 16])):
            name = f"{section}-{page}"
            successor = target.replace("#", "x") + query if is_merge else target.replace("#", name)
            pairs[source.replace("#", name)] = successor

    # These are where near misses and merges lead, so page rules come in the middle of a journey.
    def single():
        return rng.choice(folders) + rng.choice(["x", "b/x"]) + rng.choice(tails) + rng.choice(queries)

    pairs |= {single(): rng.choice([single(), single(), None]) for _ in range(rng.randint(0, 8))}
    check(pairs, [single() for _ in range(rng.randint(0, 3))])


check_each_shape()
check_each_character()
check_each_spelling()
check_swaps()
check_chain()
for seed in range(TANGLE_COUNT):
    check_tangle(random.Random(seed))
