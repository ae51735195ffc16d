#!/usr/bin/env python3
"""One very long page, such as a manual's printable version, mustn't stall the program, $PROGRAM."""
import json
import os
import subprocess

texts = [" ".join(f"w{page}x{n}" for n in range(30)) for page in range(6000)]
parts = [{"address": f"/p{n}", "title": f"t{n}", "text": text} for n, text in enumerate(texts)]
whole = {"title": "Manual", "text": " ".join(texts)}
sites = {"old": [*parts, {"address": "/all", **whole}], "new": [{"address": "/book", **whole}]}
for name, pages in sites.items():
    with open(name, "w") as listing:
        listing.writelines(json.dumps(page) + "\n" for page in pages)

# It takes about a second, or minutes if the long page is walked for each of the others.
command = [os.environ["PROGRAM"], "old", "new"]
report = subprocess.run(command, check=True, stdout=subprocess.PIPE, text=True, timeout=30).stdout
assert "/all  -> /book" in report
