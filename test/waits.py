#!/usr/bin/env python3
# Times the built program on terms from REVIEWS.md, which are drawn by Python's own generator. It goes
# by processor time, which other work on the machine hardly changes.
import os
import pty
import random
import signal
from pathlib import Path

DAYS = "Mon Tue Wed Thu Fri".split()
ADDING_SIX = "aC0\raC1\raC2\raC3\raC4\raC5\r"
WALKS = """from,to,minutes
Curie,Darwin,4
Curie,Main Hall,6
Curie,Turing,8
Curie,Field Station,20
Darwin,Main Hall,7
Darwin,Turing,12
Darwin,Field Station,18
Main Hall,Turing,5
Main Hall,Field Station,25
Turing,Field Station,25
"""


# Each step is some keys, and the text that they have to bring up.
def seconds_for(rows, steps):
    header = "course,kind,section,days,start,end,weeks,building,lectures\n"
    Path("sections.csv").write_text(header + "".join(rows))
    Path("walks.csv").write_text(WALKS)
    pid, terminal = pty.fork()
    if pid == 0:
        program = os.environ["PROGRAM"]
        os.execve(program, [program, "sections.csv", "walks.csv"], {"TERM": "xterm"})

    signal.alarm(120)
    for keys, expected in [("", "course")] + steps:
        os.write(terminal, keys.encode())
        output = b""
        while expected.encode() not in output:
            output += os.read(terminal, 65536)

    os.kill(pid, signal.SIGKILL)
    return os.wait4(pid, 0)[2].ru_utime


def crowded_term(weeks_of_rows):
    r = random.Random(1)
    for c in range(6):
        for kind, count, hours in ("lecture", 6, 1), ("lab", 60, 3):
            for n in range(count):
                day, at = r.choice(DAYS), r.randint(9, 14 - hours)
                hall = r.choice(["Curie", "Darwin", "Main Hall", "Turing", "Field Station"])
                for weeks in weeks_of_rows:
                    yield f"C{c},{kind},S{n},{day},{at}:00,{at + hours - 1}:50,{weeks},{hall},\n"


# A row for each week takes about as long as one for them all.
no_timetable = [(ADDING_SIX, "Why not")]
whole = seconds_for(crowded_term(["1-12"]), no_timetable)
split = seconds_for(crowded_term(range(1, 13)), no_timetable)
assert split < 2 * whole + 1, f"{split:.1f} s with a row for each week, and {whole:.1f} s without"


def term_with_tutorials(labs):
    r = random.Random(1)

    def row(course, kind, n, day, hours):
        at = r.randint(8, 18 - hours)
        return f"C{course},{kind},S{n},{day},{at}:00,{at + hours - 1}:50,1-12,Curie,\n"

    for c in range(6):
        for n in range(6):
            yield row(c, "lecture", n, r.choice(["Mon Wed Fri", "Tue Thu"]), 1)
        for n in range(labs):
            first, second = r.sample(DAYS, 2)
            yield row(c, "lab", n, first, 2)
            yield row(c, "lab", n, second, 1)


# Labs that meet twice a week are counted within ten seconds.
seconds_for(term_with_tutorials(20), [(ADDING_SIX, "11,289,405")])
steps = [(ADDING_SIX, "174,043,817"), ("\r", "22,260,526"), ("\x1b[B" * 6, "2,935,472")]
seconds = seconds_for(term_with_tutorials(30), steps)
assert seconds < 10, f"{seconds:.1f} s to count 30 labs that meet twice"
