#!/usr/bin/env python3
"""Names files that aren't the same in many ways, none of which may be refused."""
import itertools
import os
import subprocess
import sys
from pathlib import Path

sys.dont_write_bytecode = True
import pngs
from screens import run, text_rows

pngs.write("in.png", text_rows(40, 40))
run("pack", "in.png", "packed", "map.png", "--limit", "1M")
run("unpack", "packed", "back.png")


def assert_outputs(arguments, **expected):
    """Runs the program from bash. Each output has to be the same as its expected file."""
    done = subprocess.run(["bash", "-c", f'set -o pipefail; "$PROGRAM" {arguments}'], capture_output=True, timeout=60)
    assert done.returncode == 0, (arguments, done.stderr)
    for output, model in expected.items():
        assert Path(output).read_bytes() == Path(model).read_bytes(), arguments
        os.remove(output)


assert_outputs("pack <(cat in.png) a b --limit 1M", a="packed", b="map.png")
assert_outputs("unpack <(cat packed) a", a="back.png")
assert_outputs("pack in.png /dev/stdout b --limit 1M | cat > a", a="packed", b="map.png")
assert_outputs("unpack packed /dev/stdout | cat > a", a="back.png")


def inputs(name):
    os.symlink(name, f"to_{name}")
    named = [name, f"to_{name}", f"<(cat {name})"]
    sources = name, f"<(cat {name})"
    return named + [f"{stream} {source}" for stream in ("/dev/stdin <", "/dev/fd/3 3<") for source in sources]


def outputs(name, descriptor):
    """The file is new in the first two, and the shell has made it in the others."""
    os.symlink(name, f"to_{name}")
    made = [f"{path} {descriptor}> {name}" for path in (name, f"to_{name}", f"/dev/fd/{descriptor}")]
    return [name, f"to_{name}", *made]


firsts, seconds = outputs("a", 4) + ["/dev/stdout > a"], outputs("b", 5)
for source, first, second in itertools.product(inputs("in.png"), firsts, seconds):
    assert_outputs(f"pack {source} {first} {second} --limit 1M", a="packed", b="map.png")

for source, output in itertools.product(inputs("packed"), firsts):
    assert_outputs(f"unpack {source} {output}", a="back.png")
