#!/usr/bin/env python3
"""Decides, lists and signs in a town of 100,000 files, which need each other in one long chain.

Then it adds as many again, which name each other as cases in one ring."""
import json
import time

from driver import FILE_HEADINGS, HOLD_HEADINGS, Running, write

COUNT = 100_000
HELD = 90_000  # The hold keeps this file, and every one after it in the chain.


def row(n):
    needs = f"F-{n + 1}" if n + 1 < COUNT else ""
    return f"Ashby,F-{n},Box {n},S{n % 500},,{2010 - n % 20}-06-30,,,{needs}\n"


def timed(what, action):
    start = time.monotonic()
    result = action()
    print(f"{what}: {time.monotonic() - start:.2f} s")
    return result


periods = "".join(f"S{n},Series {n},{n % 10} years,closed\n" for n in range(500))
write("office/schedules/Ashby.csv", "series,title,keep,after\n" + periods)
write("office/inventory.csv", FILE_HEADINGS + "".join(map(row, range(COUNT))))
write("office/holds.csv", HOLD_HEADINGS + f"Ashby,F-{HELD},,Audit,\n")
approvals = {
    f"f-{n}": [{"on": "2025-01-01", "title": f"Box {n}", "choice": "approve"}] for n in range(1, COUNT)
}
write("office/decisions/Ashby.json", json.dumps({"decisions": approvals}))

program = timed("open", lambda: Running("office"))
timed("approve", lambda: program.press("a", f"Due 0 Approved {HELD} Staying {COUNT - HELD}"))
timed("find", lambda: program.press("/F-99999\r", "Needed by F-99998"))
timed("explain", lambda: program.press("\r", "escape close"))
timed("scroll", lambda: program.press("\x1b[F", f"F-{HELD}: Hold, not released: Audit"))
timed("write", lambda: program.press("\r\x1b[C\x1b[C\x1b[Cw", "Wrote lists/Ashby-1.txt"))
timed("sign", lambda: program.press("sy", "may now be destroyed"))
timed("signed", lambda: program.press("/\r\x1b[C", "Signed off for destruction"))

# A new file needs the chain, through all the signed files. Another chain runs through the cases.
cases = "".join(f"Ashby,C-{n},,S1,,2001-01-01,,C-{(n + 1) % COUNT},\n" for n in range(COUNT))
new_file = "Ashby,N-1,New,S1,,2001-01-01,,,F-0\n"
write("office/inventory.csv", FILE_HEADINGS + "".join(map(row, range(COUNT))) + new_file + cases)
write("office/holds.csv", HOLD_HEADINGS + f"Ashby,F-{HELD},,Audit,\nAshby,C-0,,Lawsuit,\n")
timed("reload", lambda: program.press("r", f"Due 1 Approved 0 Staying {2 * COUNT - HELD}"))
timed("kept", lambda: program.press(f"/F-{HELD - 1}\r", "Signed, keep it"))
timed("held", lambda: program.press("/C-1\r", "Lawsuit (through case C-2)"))
program.quit()

with open("office/lists/Ashby-1.txt") as file:
    listed = [line.split()[1] for line in file if line.split() and line.split()[0][:-1].isdigit()]
assert listed == [f"F-{n}" for n in range(HELD)]
