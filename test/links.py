#!/usr/bin/env python3
"""Reaches files that mustn't be overwritten through links, which has to be refused before any write."""
import os
import sys
from pathlib import Path

sys.dont_write_bytecode = True
import pngs
from screens import files, run, text_rows

pngs.write("in.png", text_rows(40, 40))
run("pack", "in.png", "packed", "map.png", "--limit", "1M")
os.mkdir("folder")
os.link("in.png", "hard")
os.link("packed", "hard_packed")
links = {"soft": "in.png", "soft_packed": "packed", "here": ".", "to_new": "new", "to_link": "to_new"}
for name, target in (links | {"folder/to_new": "../new", "elsewhere": "folder/other"}).items():
    os.symlink(target, name)


def refused(*arguments, message="would overwrite"):
    before = files()
    assert message in run(*arguments, exit_code=2)
    assert files() == before


for alias in "hard", "soft", "here/in.png", "folder/../in.png", os.path.abspath("in.png"):
    refused("pack", "in.png", alias, "new", "--limit", "1M")
    refused("pack", "in.png", "new", alias, "--limit", "1M")
    refused("pack", alias, "in.png", "new", "--limit", "1M")

for alias in "hard_packed", "soft_packed", "here/packed":
    refused("unpack", "packed", alias)
    refused("pack", "in.png", "packed", alias, "--limit", "1M")

# Another screenshot or packed file is safe too, even if the input is missing.
for source in "map.png", "missing":
    for alias in "in.png", "hard", "soft", "here/in.png":
        refused("pack", source, alias, "new", "--limit", "1M", message=f"{alias} is a PNG")
    for alias in "packed", "hard_packed", "soft_packed", "here/packed":
        refused("unpack", source, alias, message=f"{alias} is a packed file")

# The other refusals come first.
refused("pack", "in.png", "map.png", "soft", "--limit", "1M", message="soft would overwrite in.png")
refused("pack", "map.png", "hard", "soft", "--limit", "1M", message="soft would overwrite hard")

# These lead to a file that doesn't exist until the first output is saved.
for alias in "to_new", "to_link", "folder/to_new", "here/new":
    refused("pack", "in.png", "new", alias, "--limit", "1M")
    refused("pack", "in.png", alias, "new", "--limit", "1M")

run("pack", "in.png", "to_link", "elsewhere", "--limit", "1M")
assert Path("new").read_bytes() == Path("packed").read_bytes()
assert Path("folder/other").read_bytes() == Path("map.png").read_bytes()
