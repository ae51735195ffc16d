"""Writes the files that the built program, $PROGRAM, reads, and runs it on them."""
import csv
import json
import os
import subprocess

from emulators import FORMATS


def bare(addresses):
    """Pages of which the listing only gives the address."""
    return [{"address": address} for address in addresses]


def write_listing(name, pages):
    with open(name, "w") as listing:
        if name.endswith(".csv"):
            sheet = csv.DictWriter(listing, pages[0] if pages else ["address"])
            sheet.writeheader()
            sheet.writerows(pages)
        else:
            listing.writelines(json.dumps(page) + "\n" for page in pages)


class Program:
    """The program with two listings, each a list of dicts. They replace any earlier one's files."""

    def __init__(self, old, new, as_sheets=False):
        self.listings = ["old.csv", "new.csv"] if as_sheets else ["old", "new"]
        self.options = []
        for name, pages in zip(self.listings, [old, new]):
            write_listing(name, pages)

    def pair(self, pairings):
        """Sets the manual pairings, each an OLD and a NEW. A NEW of None is written as -."""
        with open("manual", "w") as manual:
            manual.writelines(f"{old} {new or '-'}\n" for old, new in pairings)
        self.options = ["--manual", "manual"]

    def attempt(self, output_format, timeout=None):
        """Returns the finished process, whatever its exit code."""
        command = [os.environ["PROGRAM"], *self.listings, *self.options, "--format", output_format]
        return subprocess.run(command, capture_output=True, text=True, timeout=timeout)

    def run(self, output_format, timeout=None):
        """Returns what's printed by a run that has to succeed."""
        process = self.attempt(output_format, timeout)
        assert process.returncode == 0, (process.returncode, process.stderr)
        return process.stdout

    def rules(self):
        """The text of each of FORMATS."""
        return [self.run(read.__name__) for read in FORMATS]


def rows_of(pairs):
    """The rows of what `--format pairs` printed, as dicts."""
    return list(csv.DictReader(pairs.splitlines()))
