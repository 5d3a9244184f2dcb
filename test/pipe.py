#!/usr/bin/env python3
"""Puts a named pipe in the place of the saved file. Quitting has to print the work, and not wait."""
import os
import pty
import select
import subprocess
import time

ours, theirs = pty.openpty()
command = [os.environ["PROGRAM"], "piped.json"]
child = subprocess.Popen(command, stdin=theirs, stdout=theirs, stderr=theirs)


def wait_for(text):
    shown = b""
    while text not in shown:
        assert select.select([ours], [], [], 20)[0], (text, shown[-2000:])
        shown += os.read(ours, 1 << 16)


try:
    wait_for(b"Total cost")
    os.write(ours, b"o7\r")
    deadline = time.monotonic() + 20
    while not os.path.exists("piped.json"):
        assert time.monotonic() < deadline, "it wasn't saved"
        time.sleep(0.05)

    # No key is handled until the save is over.
    os.write(ours, b"?")
    wait_for(b"Anywhere")
    os.remove("piped.json")
    os.mkfifo("piped.json")
    os.write(ours, b"qq")
    wait_for(b'"order": 7')
    assert child.wait(20) == 1
finally:
    child.kill()
