"""Spells addresses and follows redirects as a browser may."""
import re
import string
import urllib.parse

TOKEN = re.compile(r"%[0-9A-Fa-f]{2}|.")

# These mean one thing when they're plain and another when they're escaped, or can't be sent plain.
PATH_FIXED = "%#?/\\"
QUERY_FIXED = "%#&+;="

# A browser only sends an escape for one of these if the link has it.
NEVER_ESCAPED = string.ascii_letters + string.digits + "-._"


def respelled(address, choice_form, escape_form):
    """Formats the punctuation that may be plain or escaped, and then each other escape."""

    def part(text, fixed):
        def token(found):
            is_escape = len(found[0]) == 3
            char = chr(int(found[0][1:], 16)) if is_escape else found[0]
            has_choice = char in string.punctuation and char not in fixed + "-._"
            form = choice_form if has_choice else escape_form if is_escape else "{char}"
            return form.format(char=char, code=ord(char))

        return TOKEN.sub(token, text)

    path, mark, query = address.partition("?")
    return part(path, PATH_FIXED) + mark + part(query, QUERY_FIXED)


def plainest(address):
    """The spelling that tests compare addresses by."""

    def token(found):
        char = urllib.parse.unquote(found[0])
        return "%25" if char == "%" else char if char in NEVER_ESCAPED else found[0]

    return respelled(TOKEN.sub(token, address), "{char}", "%{code:02X}")


def spellings(address):
    escaped = {respelled(address, form, form) for form in ["%{code:02X}", "%{code:02x}"]}
    return sorted({address, plainest(address), *escaped})


def next_request(location):
    """What a browser asks for when it's redirected, which has to be on the same host."""
    assert re.fullmatch(r"/(?![/\\])[^\s#]*", location), f"{location} isn't a path on this host"
    path, _, query = location.partition("?")
    names = []
    for name in path.split("/")[1:]:
        if name == "..":
            names = names[:-1]
        elif name != ".":
            names.append(name)
    if name in (".", ".."):
        names.append("")
    return "/" + "/".join(names) + (f"?{query}" if query else "")
