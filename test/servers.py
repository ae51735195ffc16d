#!/usr/bin/env python3
"""Runs each server's rules from the built program, $PROGRAM, on awkward addresses."""
import emulators
from program import Program, bare

PAIRS = {
    "/index.php?id=1": "/tea/",
    "/index.php?id=1&tab=2": "/?page=reviews",
    "/index.php?id=2": None,
    "/index.php?q=a+b&tag[]=c": "/tea/",
    "/index.php?name=green%2Dtea": "/tea/",
    "/index.php?off=50%": "/tea/",
    "/index.php": "/",
    "/caf%C3%A9%20(old).html": "/caf%C3%A9%20bar/",
    "/$1/it's%22;%7B.html": "/%245/it's;/",
    "/%4Dap": "/tea/",
    "/100%25": "/.//odd",
    "/blog/gone.html": None,
    "/blog/guide.html": "/tea/",
    **{f"/blog/{name}.html": f"/{name}" for name in ["a", "b", "c", "d", "e", "2019/f"]},
    "/blog/v1.2.html": "/v1.2",
    **{f"/blog/team/{name}.html": "/?page=team" for name in "abc"},
    **{f"/docs/{name}/": f"/docs/%C3%A9%201/{name}/" for name in "abc"},
    **{f"/files/{name}": f"/.//{name}" for name in "xyz"},
}
LIVE = [
    "/blog/kept%C3%A9~.html",
    "/blog/still%5Fhere.html",
    "/index.php?id=9",
    *filter(None, PAIRS.values()),
]
UNLISTED = {
    "/blog/new.html?utm_source=mail": "/new?utm_source=mail",
    "/blog/guide.html?utm_source=mail": "/tea/?utm_source=mail",
    "/blog/team/d.html?utm_source=mail": "/?page=team",
    "/index.php?id=1&fbclid=x": "/tea/",
    "/index.php?id=12": "/?id=12",
    "/index.php?id=9&x": None,
    "/index.php?q=a+b&tag%5b%5D=c": "/tea/",
    "/caf%c3%a9%20%28old%29.html": "/caf%C3%A9%20bar/",
    "/blog/kept%c3%a9%7E.html": None,
    "/blog/photo.jpg": None,
    "/blog/v2.0.html": None,
    "/blog//other/x.html": None,
    "/blog/\\other/x.html": None,
    "/docs/%C3%A9%201/new/": None,
    "/files/other-host": "/.//other-host",
    "/blog/\\other.html": None,
    "/x/blog/a.html": None,
    "/indexXphp": None,
    "/Map": "/tea/",
    "/map": None,
}

program = Program(bare(PAIRS), bare(LIVE))
program.pair(PAIRS.items())
for server in [emulators.apache, emulators.nginx]:
    follow = server(program.run(server.__name__))
    for request, expected in {**PAIRS, **dict.fromkeys(LIVE), **UNLISTED}.items():
        assert follow(request) == expected, (server.__name__, request, follow(request), expected)
