#!/usr/bin/env python3
"""Names files that aren't the same in many ways, none of which may be refused."""
import os
import subprocess
import sys
from pathlib import Path

sys.dont_write_bytecode = True
import pngs
from screens import run, text_rows

pngs.write("in.png", text_rows(40, 40))
run("pack", "in.png", "packed", "map.png", "--limit", "1M")
run("unpack", "packed", "back.png")


def check(arguments, **expected):
    """Runs the program from bash. Each output has to be the same as its expected file."""
    done = subprocess.run(["bash", "-c", f'"$PROGRAM" {arguments}'], capture_output=True, timeout=60)
    assert done.returncode == 0, (arguments, done.stderr)
    for output, model in expected.items():
        assert Path(output).read_bytes() == Path(model).read_bytes(), arguments
        os.remove(output)


check("pack <(cat in.png) a b --limit 1M", a="packed", b="map.png")
check("unpack <(cat packed) a", a="back.png")
