#!/usr/bin/env python3
# Prints from the built program, to a stand-in for an lp that answers in Latin-1.
import os
import pty
import signal
from pathlib import Path

Path("sections.csv").write_text(
    "course,kind,section,days,start,end,weeks,building,lectures\nA,lab,1,Mon,9:00,9:50,1,X,\n"
)
Path("walks.csv").write_text("from,to,minutes\n")
Path("lp").write_text("#!/bin/sh\nprintf 'B\\374ro-1'\n")
Path("lp").chmod(0o755)

pid, terminal = pty.fork()
if pid == 0:
    program = os.environ["PROGRAM"]
    arguments = [program, "sections.csv", "walks.csv", "--printer", "desk"]
    os.execve(program, arguments, {"PATH": os.getcwd(), "TERM": "xterm"})


def press(keys, expected):
    os.write(terminal, keys)
    output = b""
    while expected not in output:
        output += os.read(terminal, 65536)
    return output


signal.alarm(60)
press(b"", b"course")
output = press(b"a\rp", b"timetable-1.txt")
os.kill(pid, signal.SIGKILL)
os.waitpid(pid, 0)
assert b"Sent" in output, output[-300:]
