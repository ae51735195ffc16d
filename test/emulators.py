"""Follows the rules that the program prints, as each server's manual or README.md describes them.

`apache`, `nginx` and `report` each take that format's text, and return a function from a request's
path and query to where it's redirected, to GONE for a 410, or to None. A line of any other form is an
error.
"""
import functools
import re

from browser import next_request, plainest

GONE = "gone"


def directives(config):
    return [line for line in config.splitlines() if line and not line.startswith("#")]


def apache(config):
    first, *lines = directives(config)
    assert first == "RewriteEngine On"
    rules = []
    for condition, rule in zip(lines[::2], lines[1::2], strict=True):
        pattern = re.fullmatch(r"RewriteCond %\{THE_REQUEST\} (\S+)", condition)[1]
        target, flags = re.fullmatch(r"RewriteRule \^ (\S+) \[(R=301,L,NE|G|S=\d+)\]", rule).groups()
        rules.append((re.compile(pattern), target, flags))

    def follow(request):
        for index, (pattern, target, flags) in enumerate(rules):
            found = pattern.search(f"GET {request} HTTP/1.1")
            if not found:
                continue
            if flags == "G":
                assert target == "-"
                return GONE
            if target == "-":
                assert index + int(flags[2:]) == len(rules) - 1, "it must skip exactly our rules"
                return None
            assert "$" not in target
            location = re.sub(r"\\(.)|%(\d)", lambda m: m[1] or found[int(m[2])], target)
            query = request.partition("?")[2]
            if "?" in location:
                path, _, query = location.partition("?")
                location = path
            return f"{location}?{query}" if query else location

    return follow


def nginx(config):
    form = r'if \(\$request_uri ~ "([^"]+)"\) \{ (?:break|return (410)|return 301 "([^"\\]+)"); \}'
    rules = []
    for line in directives(config):
        pattern, is_gone, target = re.fullmatch(form, line).groups()
        assert not re.search(r"\\[\\'trn]", pattern), "nginx would unescape this"
        rules.append((re.compile(pattern), GONE if is_gone else target))

    def follow(request):
        query = request.partition("?")[2]
        for pattern, target in rules:
            if found := pattern.search(request):
                values = {"is_args": "?" if query else "", "args": query}
                expand = lambda m: found[1] if m[1] == "1" else values[m[1]]
                return target and re.sub(r"\$(\d|\w*)", expand, target)

    return follow


def report_rows(text):
    """Each rule's source, its target or GONE if it has one, any shape that it spares, and any hand mark."""
    rows = text.partition("Rules (the first that fits applies):\n")[2].partition("\n\n")[0]
    form = r"  (\S+) +(?:no redirect(?:: .+|(?= ))|(gone)|-> (/\S*?)(?:, except (\S+))?)( \(by hand\))?"
    cells = [re.fullmatch(form, row).groups() for row in rows.splitlines()]
    return [(source, gone or target, *rest) for source, gone, target, *rest in cells]


def split_ending(path):
    name = path.rpartition("/")[2]
    ending = "/" if not name else "." + name.rpartition(".")[2] if "." in name else ""
    return path.removesuffix(ending), ending


def report(text):
    # An address gives one piece, and a shape gives its folder and its ending.
    def pieces(cell):
        return cell and [plainest(piece) for piece in cell.split("*")]

    def source_pieces(cell):
        return cell and pieces(next_request(cell))

    def folder_pattern(cell):
        parts = next_request(cell).partition("*")[0].split("{n}")
        return re.compile("[0-9]+".join(re.escape(plainest(part)) for part in parts))

    rules = [
        (source_pieces(a), folder_pattern(a), pieces(b), source_pieces(c), by_hand)
        for a, b, c, by_hand in report_rows(text)
    ]

    def follow(request):
        path, _, query = plainest(request).partition("?")
        stem, ending = split_ending(path)
        carried = f"?{query}" if query else ""
        for source, folder, target, spared, by_hand in rules:
            if len(source) == 1:
                own_path, _, own_query = source[0].partition("?")
                if path != own_path or own_query and not f"{query}&".startswith(f"{own_query}&"):
                    continue
                if target == [GONE]:
                    return GONE
                return target and target[0] + ("" if own_query or "?" in target[0] else carried)

            start = folder.match(stem)
            names = stem[start.end() :] if start else ""
            if ending != source[1] or "" in names.split("/"):
                continue
            if spared and path.startswith(spared[0]):
                continue
            if not target:
                return None
            if target == [GONE]:
                return GONE
            if len(target) == 1:
                return target[0] + ("" if by_hand or "?" in target[0] else carried)
            if split_ending(names.join(target))[1] == target[1]:
                return names.join(target) + carried

    return follow


FORMATS = [report, apache, nginx]


def stepper(texts):
    """Given the text of each of FORMATS, a function from a request to the answer that all give."""
    followers = [read(text) for read, text in zip(FORMATS, texts, strict=True)]

    @functools.cache
    def step(request):
        answers = [follow(request) for follow in followers]
        ends = {a if a in (None, GONE) else plainest(next_request(a)) for a in answers}
        assert len(ends) == 1, f"{request} leads to {answers}\n{texts[0]}"
        return ends.pop()

    return step


def journey(step, request, context=""):
    """The request and each address that it's redirected to, which has to come to an end."""
    visited = [request]
    while (end := step(visited[-1])) not in (None, GONE):
        visited.append(end)
        assert len(visited) <= 10, f"sent round in circles: {visited}\n{context}"
    return visited
