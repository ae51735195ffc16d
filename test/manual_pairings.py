#!/usr/bin/env python3
"""Compares the built program, $PROGRAM, with a plain model of manual pairings.

It covers folder pairings, pairings for single addresses among them, and `gone` for both kinds.
The model follows README.md's words. A line is a pair of OLD and NEW, and no page has any wording.
An argument sets the number of random redesigns.
"""
import collections
import itertools
import random
import string
import sys

import emulators
from browser import plainest, spellings
from emulators import FORMATS, GONE, journey, split_ending, stepper
from program import Program, bare, rows_of

ENDINGS = ["", "/", ".html"]
TANGLE_COUNT = int(sys.argv[1]) if len(sys.argv) > 1 else 300
PASSED_BY = "passed by"


def star(shape, path):
    """What the shape's * stands for in the path, or None."""
    folder, ending = shape.split("*")
    stem, own_ending = split_ending(plainest(path))
    wanted, names = folder.split("/")[:-1], stem.split("/")
    rest = names[len(wanted) :]
    is_within = all(b.isdigit() if a == "{n}" else plainest(a) == b for a, b in zip(wanted, names))
    if is_within and rest and all(rest) and plainest(ending) == own_ending:
        return "/".join(rest)


def keeps_names(line):
    return "*" in line[1] and line[0] != line[1]


def takes_in(shape, other):
    return star(shape, other.replace("*", "any")) is not None


def leads_to(line, path):
    """A path, None for no redirect, GONE or PASSED_BY."""
    old, new = line
    names = star(old, path)
    if names is None:
        return PASSED_BY
    if not keeps_names(line):
        return None if new in ("-", old) else new
    moved = new.replace("*", names)
    is_spared = takes_in(old, new) and path.startswith(new.split("*")[0])
    return PASSED_BY if is_spared or split_ending(moved)[1] != new.split("*")[1] else moved


def first_fit(lines, address):
    """Where the first folder pairing that fits leads, with the visitor's query and without it."""
    path, mark, query = address.partition("?")
    for line in sorted(lines, key=lambda line: (-line[0].split("*")[0].count("/"), line[0])):
        if (target := leads_to(line, path)) != PASSED_BY:
            return [target + mark + query if keeps_names(line) else target, target]


def is_single_for(source, address):
    """Whether the address is this one, with or without more parameters."""
    return address == source or address.startswith(source + ("&" if "?" in source else "?"))


def first_mistake(lines, live):
    def moves_on(line, other):
        is_spared = takes_in(*line) and takes_in(line[1], other[1])
        return takes_in(line[0], other[1]) and not is_spared

    for number, line in enumerate(lines, 1):
        old, new = line
        if keeps_names(line) and not any(star(new, address.partition("?")[0]) for address in live):
            return number
        if "*" not in new and new not in ("-", GONE) and (new not in live or old.startswith("/*")):
            return number
        for other in lines[: number - 1]:
            if other[0] == old and other[1] != new and {other[1], new} != {"-", old}:
                return number
            if keeps_names(line) and keeps_names(other):
                if moves_on(line, other) or moves_on(other, line):
                    return number


def check_gone(program, lines, singles, wanted, unlisted, texts):
    """Checks just who gets a 410, and that with - for gone, everyone is redirected as before."""
    program.pair((a, None if b == GONE else b) for a, b in [*lines, *singles.items()])
    dashed_texts = program.rules()
    step, dashed_step = stepper(texts), stepper(dashed_texts)
    tagged = [address + ("&" if "?" in address else "?") + "utm" for address in wanted]
    for address in map(plainest, [*wanted, *tagged, *unlisted]):
        context = f"{address}\n{texts[0]}"
        is_gone = step(address) == GONE
        assert dashed_step(address) == (None if is_gone else step(address)), context

        nearest = max((a for a in wanted if is_single_for(a, address)), key=len, default=None)
        expected = wanted[nearest] if nearest else (first_fit(lines, address) or [None])[0]
        assert is_gone == (expected == GONE), context
        if is_gone:
            by_folder = any(leads_to(line, address.partition("?")[0]) == GONE for line in lines)
            sources = [plainest(a) for a, b in singles.items() if b == GONE]
            assert by_folder or any(is_single_for(a, address) for a in sources), context

    found = [
        [rule for rule in emulators.report_rows(text) if "*" in rule[0] and not rule[3]]
        for text in [texts[0], dashed_texts[0]]
    ]
    assert found[0] == found[1], texts[0]


def check(lines, old, live, unlisted, singles={}):
    """Returns the rows of the report's rules, or None if the lines are rightly refused."""
    program = Program(bare(old), bare(live), as_sheets=True)
    program.pair([*lines, *singles.items()])

    pairs = program.attempt("pairs")
    if number := first_mistake(lines, live):
        assert (pairs.returncode, pairs.stdout) == (1, ""), lines
        assert f"line {number}:" in pairs.stderr, (lines, pairs.stderr)
        return None

    assert pairs.returncode == 0, (lines, pairs.stderr)
    live = set(map(plainest, live))
    rows = {plainest(row["old"]): row for row in rows_of(pairs.stdout)}
    assert rows.keys() == set(map(plainest, [*old, *singles]))
    wanted = dict.fromkeys(live)
    chosen = {plainest(source): target for source, target in singles.items()}
    for address in rows.keys() - live:
        choices = [chosen[address]] if address in chosen else first_fit(lines, address) or []
        choices = [choice and plainest(choice) for choice in choices]
        choices = [choice for choice in choices if choice in (None, GONE, *live)]
        is_gone = rows[address]["verdict"] == "gone by hand"
        wanted[address] = plainest(rows[address]["new"]) or (GONE if is_gone else None)
        assert rows[address]["verdict"].endswith("by hand") == bool(choices), (lines, address)
        assert not choices or wanted[address] == choices[0], (lines, address)
        assert is_gone or wanted[address] in (None, *live)

    texts = program.rules()
    step = stepper(texts)
    for address, target in wanted.items():
        for request in spellings(address):
            assert step(request) == target, f"{request} leads to {step(request)}\n{texts[0]}"

    paths = {address.partition("?")[0] for address in wanted}
    for address in unlisted:
        if plainest(address).partition("?")[0] not in paths and (ends := first_fit(lines, address)):
            assert step(address) == (ends[0] and plainest(ends[0])), f"{address}\n{texts[0]}"
        journey(step, address, texts[0])

    if GONE in [*(new for _, new in lines), *singles.values()]:
        check_gone(program, lines, singles, wanted, unlisted, texts)

    rules = emulators.report_rows(texts[0])
    assert sum(bool(rule[3]) for rule in rules) == len({line[0] for line in lines})
    return rules


def around(folders):
    names = ["x", "5", "v1.2", "a/x", "7/x", "x.y/z", "/x"]
    parts = itertools.product(folders, names, ENDINGS + [".png"], ["", "?p=1&utm=a/b"])
    return [address for address in map("".join, parts) if not address.startswith("//")]


def check_each_shape():
    """Each kind of pairing, between every two endings and every way that folders can nest."""
    folders = [
        ("/a/", "/b/"),
        ("/a/", "/a/"),
        ("/a/", "/a/b/"),
        ("/a/b/", "/a/"),
        ("/", "/a/"),
        ("/{n}/", "/"),
        ("/{n}/", "/7/"),
        ("/{n}/", "/7/a/"),
        ("/a/{n}/{n}/", "/a/"),
    ]
    for (source, target), before, after in itertools.product(folders, ENDINGS, ENDINGS):
        folder = source.replace("{n}", "2019")
        old = [f"{folder}{name}{before}" for name in ["tea", "gone", "kept"]]
        live = [f"{target}tea{after}", old[2]]
        unlisted = around({folder, target, *(source.replace("{n}", n) for n in ["7", "7a", "a7"])})
        for new in [f"{target}*{after}"] + ([live[0], "-", GONE] if before == after else []):
            rules = check([(f"{source}*{before}", new)], old, live, unlisted)
            assert rules or (source, new) == ("/", live[0])


def check_each_character():
    """Puts each awkward character in each part of a pairing, as it does a real {n}."""
    escapes = [f"%{ord(char):02X}" for char in string.punctuation if char not in "-._*"]
    for text in [*escapes, "%20", "%C3%A9", "%241", "%251"]:
        lines = [(f"/a{text}/{{n}}/*.{text}", f"/b{text}/*.x{text}"), (f"/c{text}/*", f"/d?{text}")]
        unlisted = [*spellings(f"/a{text}/1/x.{text}?p"), *spellings(f"/c{text}/x?p")]
        assert check(lines, [f"/a{text}/2/y.{text}"], [f"/b{text}/y.x{text}", f"/d?{text}"], unlisted)

        old = [f"/a{text}/2/y{text}.{text}", f"/c{text}", f"/d?{text}"]
        singles = dict.fromkeys(old[1:], GONE)
        assert check([(lines[0][0], GONE)], old, ["/d"], unlisted, singles)

    assert check([("/%7Bn%7D/*", "/b/*")], ["/1/y"], ["/b/y"], ["/%7Bn%7D/x", "/1/x"])
    assert check([("/{n}/*", "/b/*")], ["/%32019/y"], ["/b/y"], ["/%7Bn%7D/x", "/%32x/x"])
    program = Program(bare(["/%32019/y"]), bare(["/b/y"]), as_sheets=True)
    program.pair([("/{n}/*", "/b/*")])
    for read, text in zip(FORMATS, program.rules()):
        assert read(text)("/%32019/y") == "/b/y"


def check_tangle(rng, has_gone):
    """With so few folders, pairings overlap each other and the rules that the program finds."""
    folders = rng.sample(["/", "/a/", "/1/", "/2/", "/a/1/", "/1/a/", "/1/2/", "/1/2/a/"], 5)
    tails = rng.sample(ENDINGS, rng.randint(1, 2))

    def shape():
        return f"{rng.choice(folders)}*{rng.choice(tails)}"

    def page():
        return shape().replace("*", rng.choice(["x", "y", "v1.2"])) + rng.choice(["", "", "?p=1"])

    live = {page() for _ in range(rng.randint(1, 20))}
    singles = {page(): rng.choice([None, *sorted(live)]) for _ in range(rng.randint(0, 3))}
    for section in range(rng.randint(0, 4)):
        source, target = shape(), shape()
        for name in [f"s{section}-{n}" for n in range(rng.choice([3, 8]))]:
            singles[source.replace("*", name)] = target.replace("*", name)
            live.add(target.replace("*", name))

    lines = []
    for _ in range(rng.randint(1, 4)):
        source = "".join("{n}" if c.isdigit() and rng.random() < 0.5 else c for c in shape())
        lines.append((source, rng.choice([shape(), shape(), shape(), "-", rng.choice(sorted(live))])))

    if has_gone:
        lines = [(a, rng.choice([b, b, GONE])) for a, b in lines]
        for source in rng.choices([*singles, *sorted(live), page(), page()], k=rng.randint(1, 8)):
            for query in rng.sample(["", "?p=1", "?p=1&q"], rng.randint(1, 3)):
                choice = rng.choice([GONE, GONE, None, rng.choice(sorted(live))])
                singles[source.partition("?")[0] + query] = choice

    singles = {source: target for source, target in singles.items() if source not in live}
    old = sorted({page() for _ in range(20)})
    return check(lines, old, sorted(live), around(folders), singles)


check_each_shape()
check_each_character()
seen = collections.Counter()
for seed, has_gone in itertools.product(range(TANGLE_COUNT), [False, True]):
    rules = check_tangle(random.Random(seed), has_gone)
    has_found = rules and any("*" in rule[0] and not rule[3] for rule in rules)
    seen[has_gone, "refused" if not rules else "with found rules" if has_found else "without"] += 1
print(dict(seen))
assert len(seen) == 6
