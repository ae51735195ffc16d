"""Follows the few directives that the program writes, as each server's manual describes them.

Each function takes a configuration and returns a function from a request's path and query to where
it's redirected, or to None. A line of any other form is an error.
"""
import re


def directives(config):
    return [line for line in config.splitlines() if line and not line.startswith("#")]


def apache(config):
    first, *lines = directives(config)
    assert first == "RewriteEngine On"
    rules = []
    for condition, rule in zip(lines[::2], lines[1::2], strict=True):
        pattern = re.fullmatch(r"RewriteCond %\{THE_REQUEST\} (\S+)", condition)[1]
        target, flags = re.fullmatch(r"RewriteRule \^ (\S+) \[(R=301,L,NE|S=\d+)\]", rule).groups()
        rules.append((re.compile(pattern), target, flags))

    def follow(request):
        for index, (pattern, target, flags) in enumerate(rules):
            found = pattern.search(f"GET {request} HTTP/1.1")
            if not found:
                continue
            if target == "-":
                assert index + int(flags[2:]) == len(rules) - 1, "it must skip exactly our rules"
                return None
            assert "$" not in target
            location = re.sub(r"\\(.)|%(\d)", lambda m: m[1] or found[int(m[2])], target)
            query = request.partition("?")[2]
            if "?" in location:
                path, _, query = location.partition("?")
                location = path
            return f"{location}?{query}" if query else location

    return follow


def nginx(config):
    form = r'if \(\$request_uri ~ "([^"]+)"\) \{ (?:break|return 301 "([^"\\]+)"); \}'
    rules = []
    for line in directives(config):
        pattern, target = re.fullmatch(form, line).groups()
        assert not re.search(r"\\[\\'trn]", pattern), "nginx would unescape this"
        rules.append((re.compile(pattern), target))

    def follow(request):
        query = request.partition("?")[2]
        for pattern, target in rules:
            if found := pattern.search(request):
                values = {"is_args": "?" if query else "", "args": query}
                expand = lambda m: found[1] if m[1] == "1" else values[m[1]]
                return target and re.sub(r"\$(\d|\w*)", expand, target)

    return follow
