#!/usr/bin/env python3
"""Runs the built program, $PROGRAM, on a shop whose every word is on a tenth of its pages.

An argument sets how many features a product has. Each has ten choices.
"""
import itertools
import random
import sys

from program import Program, rows_of

FEATURES = ["make", "part", "year", "trim", "size"][: int(sys.argv[1]) if len(sys.argv) > 1 else 4]
PRODUCTS = [
    "-".join(f"{feature}{n}" for feature, n in zip(FEATURES, digits))
    for digits in itertools.product(range(10), repeat=len(FEATURES))
]


def page(form, product, footer=""):
    words = product.split("-")
    text = " ".join(f"{word} {word}a {word}b {word}c." for word in words)
    return {"address": form % product, "title": " ".join(words), "text": f"{text} {footer}"}


for old_footer, new_footer in [("", ""), ("Telephone Falmouth 555012.", "Subscribe today.")]:
    old = [page("/parts/%s.html", product, old_footer) for product in PRODUCTS]
    new = [page("/shop/%s/", product, new_footer) for product in PRODUCTS]
    summary, *rest = Program(old, new).run("report").splitlines()
    assert rest == ["", "Rules (the first that fits applies):", "  /parts/*.html  -> /shop/*/"], summary
    assert summary.endswith(" 0 unmatched."), summary

# A product that isn't copied just once may go unmatched, but never to another product.
rng = random.Random(1)
new, allowed = [], {}
for product in PRODUCTS:
    fate = rng.choices(["copied", "edited", "doubled", "withdrawn"], [85, 5, 5, 5])[0]
    forms = {"doubled": ["/shop/%s/", "/sale/%s/"], "withdrawn": []}.get(fate, ["/shop/%s/"])
    new += [page(form, product, "Now in stock." if fate == "edited" else "") for form in forms]
    allowed[f"/parts/{product}.html"] = [form % product for form in forms] + [""] * (fate != "copied")

rows = rows_of(Program(old, new).run("pairs"))
wrong = [(row["old"], row["new"]) for row in rows if row["new"] not in allowed[row["old"]]]
assert len(rows) == len(PRODUCTS) and not wrong, (len(wrong), wrong[:5])
