#!/usr/bin/env python3
"""One very long page, such as a manual's printable version, mustn't stall the program, $PROGRAM."""
from program import Program

texts = [" ".join(f"w{page}x{n}" for n in range(30)) for page in range(6000)]
parts = [{"address": f"/p{n}", "title": f"t{n}", "text": text} for n, text in enumerate(texts)]
whole = {"title": "Manual", "text": " ".join(texts)}
program = Program([*parts, {"address": "/all", **whole}], [{"address": "/book", **whole}])

# It takes about a second, or minutes if the long page is walked for each of the others.
assert "/all  -> /book" in program.run("report", timeout=30)
