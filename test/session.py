"""Runs the built program, PROGRAM, on a terminal of its own, for the scripts beside this file."""
import contextlib
import fcntl
import os
import pty
import re
import select
import struct
import subprocess
import termios
import time

# A step that's timed takes a tenth of a second or so. This leaves room for a slow machine.
MOST_SECONDS = 2


@contextlib.contextmanager
def opened(file, is_timed=False):
    """Opens the file, gives a function that types into it, and then quits."""
    keyboard, terminal = pty.openpty()
    fcntl.ioctl(terminal, termios.TIOCSWINSZ, struct.pack("4H", 24, 80, 0, 0))
    program = subprocess.Popen([os.environ["PROGRAM"], file], stdin=terminal, stdout=terminal)
    os.close(terminal)

    def press(keys, expected):
        """Types the keys and waits for the text, whose spaces may be drawn as moves of the cursor."""
        start, output = time.monotonic(), b""
        os.write(keyboard, keys)
        while expected.replace(b" ", b"") not in re.sub(rb"\x1b\[[0-9;?]*[a-zA-Z]| ", b"", output):
            assert select.select([keyboard], [], [], 60)[0], f"it never showed {expected}"
            output += os.read(keyboard, 65536)
        seconds = time.monotonic() - start
        print(f"{seconds:.3f} s until {expected.decode()}")
        assert not is_timed or seconds < MOST_SECONDS

    try:
        yield press
        os.write(keyboard, b"q")
        assert program.wait(60) == 0
    finally:
        program.kill()
        program.wait()
        os.close(keyboard)
