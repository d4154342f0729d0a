#!/usr/bin/env python3
"""Opens a large class in the built program, $PROGRAM, on a pseudo-terminal, and types into it."""
import datetime
import fcntl
import os
import pty
import random
import select
import struct
import subprocess
import termios

APPRENTICES, DAYS, KINDS, REQUIREMENTS = 200, 1000, 60, 30
PLACEMENTS = OTHER_NAMES = 200_000
START = datetime.date(2024, 1, 1)

# Only the cells that change are sent, so Ctrl-L follows, to have each word drawn whole.
ENTER = b"\r\x0c"
BACK, HOME, END = b"\x1b[D", b"\x1b[H", b"\x1b[F"


def write(name, header, rows):
    with open(f"class/{name}.csv", "w") as file:
        file.writelines(line + "\n" for line in [header, *rows])


def other_names(person):
    """One apprentice has nearly all of them, to catch a slow search of her names."""
    return ";".join(f"Alias {person}.{n}" for n in reversed(range(1 if person else OTHER_NAMES)))


def write_class():
    rng = random.Random(1)
    os.mkdir("class")
    headings = [f"Heading {n}" for n in range(REQUIREMENTS)]
    write("requirements", "requirement,hours", [f"{name},260" for name in headings])
    write("kinds", "kind,counts toward,cap", [
        f"Kind {n},{';'.join({headings[n % REQUIREMENTS], *rng.sample(headings, 2)})},{'' if n % 4 else 90}"
        for n in range(KINDS)
    ])
    write("apprentices", "apprentice,start,due,other names", [
        f"Person {n},{START},2027-02-01,{other_names(n)}" for n in range(APPRENTICES)
    ])
    names = [(f"Alias {n}.0", f"Person {n}") for n in range(APPRENTICES)]
    write("records", "apprentice,date,employer,kind,hours,signed", [
        f"{names[n][day % 2]},{START + datetime.timedelta(day)},Firm {rng.randrange(40)},Kind {rng.randrange(KINDS)},"
        f"{rng.randrange(500, 1100) / 100},{'yes' if rng.randrange(20) else 'no'}"
        for day in range(DAYS) for n in range(APPRENTICES)
    ])

    # They're all one apprentice's, of one kind and latest first, to catch a slow search for overlaps.
    days = [START + datetime.timedelta(2 * n) for n in reversed(range(PLACEMENTS))]
    work = [f"Person 0,Firm 1,Kind 1,{day},{day},8" for day in days]

    # The days between are time off of another kind, which has to be checked against all of her work.
    days_off = [day + datetime.timedelta(1) for day in days]
    time_off = [f"Person 0,On leave,Kind 2,{day},{day},0" for day in days_off]
    write("placements", "apprentice,employer,kind,from,to,hours", work + time_off)


def expect(keys, word):
    """Types the keys, and waits until the program draws the word."""
    os.write(keyboard, keys)
    drawn = b""
    while word not in drawn:
        assert select.select([keyboard], [], [], 60)[0], f"it didn't draw {word}, but {drawn}"
        drawn += os.read(keyboard, 65536)


write_class()
keyboard, terminal = pty.openpty()
fcntl.ioctl(terminal, termios.TIOCSWINSZ, struct.pack("4H", 24, 80, 0, 0))
command = [os.environ["PROGRAM"], "class", "--today", "2027-01-07"]
program = subprocess.Popen(command, stdin=terminal, stdout=terminal)
os.close(terminal)
try:
    expect(b"", b"200 apprentices")
    expect(ENTER, b"Required")
    expect(ENTER, b"Elsewhere")
    expect(ENTER, b"records.csv")
    expect(BACK * 3 + b"s" + HOME + ENTER, b"Required")
    expect(END + ENTER, b"200001:")
    expect(b"q", b"\x1b[?1049l")  # It leaves the full screen.
    assert program.wait(60) == 0
finally:
    program.kill()
