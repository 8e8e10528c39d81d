#!/usr/bin/env python3
"""Puts a named pipe in the file's place. f and saves have to refuse it, and not wait for a writer."""
import os

import session

with session.opened("pipe.json") as press:
    press(b"", b"There are no parts yet.")
    os.mkfifo("pipe.json")
    press(b"f", b"Can't read pipe.json: it's a pipe")
    press(b"neBox\r1\r", b"NOT SAVED")
    os.remove("pipe.json")
