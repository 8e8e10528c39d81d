#!/usr/bin/env python3
"""Names the example by a symbolic link that leads out of the working folder, and then directly."""
import os
import subprocess
from pathlib import Path

import session

lander = (Path(__file__).parent / "../examples/lander.json").read_bytes()
copy = Path("outside/lander.json").absolute()
copy.parent.mkdir()
copy.write_bytes(lander)
os.mkdir("working")
os.chdir("working")
os.symlink(copy, "link.json")

refused = subprocess.run([os.environ["PROGRAM"], "link.json"], capture_output=True, timeout=60)
assert refused.returncode == 1 and b"pintopin: link.json: access is denied" in refused.stderr
assert copy.read_bytes() == lander

with session.opened(copy) as press:
    press(b"", b"Problems: 4")
