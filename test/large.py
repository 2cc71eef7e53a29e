#!/usr/bin/env python3
"""Decides, lists, signs and destroys in a town of 100,000 files, which form one chain of needs.

Then it adds as many again, which name each other as cases in one ring. Next, in a copy of the
folder from before the signature, it strikes all but one of the list's files. Last, it keeps every
file permanently, and then renumbers or breaks every row."""
import json
import os
import shutil
import subprocess
import time

from driver import FILE_HEADINGS, HOLD_HEADINGS, Running, write

COUNT = 100_000
HELD = 90_000  # The hold keeps this file, and every one after it in the chain.


def row(n):
    needs = f"F-{n + 1}" if n + 1 < COUNT else ""
    return f"Ashby,F-{n},Box {n},S{n % 500},,{2010 - n % 20}-06-30,,,{needs}\n"


def files_on(path):
    with open(path) as file:
        return [line.split()[1] for line in file if line.split() and line.split()[0][:-1].isdigit()]


def timed(what, action):
    start = time.monotonic()
    result = action()
    print(f"{what}: {time.monotonic() - start:.2f} s")
    return result


periods = "".join(f"S{n},Series {n},{n % 10} years,closed\n" for n in range(500))
write("office/schedules/Ashby.csv", "series,title,keep,after\n" + periods)
write("office/inventory.csv", FILE_HEADINGS + "".join(map(row, range(COUNT))))
write("office/holds.csv", HOLD_HEADINGS + f"Ashby,F-{HELD},,Audit,\n")
approvals = {
    f"f-{n}": [{"on": "2025-01-01", "title": f"Box {n}", "choice": "approve"}] for n in range(1, COUNT)
}
write("office/decisions/Ashby.json", json.dumps({"decisions": approvals}))

program = timed("open", lambda: Running("office"))
timed("approve", lambda: program.press("a", f"Due 0 Approved {HELD} Staying {COUNT - HELD}"))
timed("find", lambda: program.press("/F-99999\r", "Needed by F-99998"))
timed("explain", lambda: program.press("\r", "escape close"))
timed("scroll", lambda: program.press("\x1b[F", f"F-{HELD}: Hold, not released: Audit"))
timed("write", lambda: program.press("\r\x1b[C\x1b[C\x1b[Cw", "Wrote lists/Ashby-1.txt"))
shutil.copytree("office", "unsigned")
timed("sign", lambda: program.press("sy", "may now be destroyed"))
timed("signed", lambda: program.press("/\r\x1b[C", "Signed off for destruction"))

# A new file needs the chain, through all the signed files. Another chain runs through the cases.
cases = "".join(f"Ashby,C-{n},,S1,,2001-01-01,,C-{(n + 1) % COUNT},\n" for n in range(COUNT))
new_file = "Ashby,N-1,New,S1,,2001-01-01,,,F-0\n"
write("office/inventory.csv", FILE_HEADINGS + "".join(map(row, range(COUNT))) + new_file + cases)
write("office/holds.csv", HOLD_HEADINGS + f"Ashby,F-{HELD},,Audit,\nAshby,C-0,,Lawsuit,\n")
timed("reload", lambda: program.press("r", f"Due 1 Approved 0 Staying {2 * COUNT - HELD}"))
timed("kept", lambda: program.press(f"/F-{HELD - 1}\r", "Signed, keep it"))
timed("held", lambda: program.press("/C-1\r", "Lawsuit (through case C-2)"))

# The new file needs only the second half of the chain, so the first half can be destroyed.
half = HELD // 2
inventory = FILE_HEADINGS + "".join(map(row, range(COUNT)))
write("office/inventory.csv", inventory + new_file.replace("F-0", f"F-{half}") + cases)
timed("one refused", lambda: program.press(f"r/F-{half - 1}\rd", "which isn't destroyed"))
timed("offer one", lambda: program.press("/F-0\rd", "file F-0 (Box 0) as destroyed"))
timed("record one", lambda: program.press("Fire\rAl\ry", "wrote certificates/Ashby-1.txt"))
timed("offer", lambda: program.press("/\r\x1b[C\x1b[Cd", f"F-{half}, F-{half + 1},"))
timed("type", lambda: program.press("Shredded\rTown clerk\r", "Record it?"))
timed("record", lambda: program.press("y", f"Signed off {HELD - half} Destroyed {half} Lists"))
os.remove("office/certificates/Ashby-2.txt")
timed("again", lambda: program.press("\x1b[Dc", "Wrote certificates/Ashby-2.txt again."))
write("office/inventory.csv", inventory + new_file + cases)
timed("wanted", lambda: program.press("r", "it's needed by N-1"))
timed("move", lambda: program.press("\x1b[B", "F-2 (Box 2)"))
program.quit()

assert files_on("office/lists/Ashby-1.txt") == [f"F-{n}" for n in range(HELD)]
assert files_on("office/certificates/Ashby-2.txt") == [f"F-{n}" for n in range(1, half)]

program = Running("unsigned")
program.press("\x1b[C" * 5 + "xF-0\r", "with 1 file struck?")
timed("strike refused", lambda: program.press("y", "F-1 is needed by F-0, which is struck."))
paste = "\x1b[200~" + ";".join(f"F-{n}" for n in range(1, HELD)) + "\x1b[201~"
timed("paste", lambda: program.press(f"x{paste}\r", f"with {HELD - 1:,} files struck?"))
timed("strike", lambda: program.press("y", f"Due {HELD - 1} Approved 0 Staying {COUNT - HELD} Signed off 1"))
program.press("\x0c", f"{HELD - 1:,} of {HELD:,} struck")
timed("struck", lambda: program.press(f"/F-{HELD - 1}\r", "It was struck from list 1"))
program.quit()


def mistakes_with(rows):
    write("office/inventory.csv", FILE_HEADINGS + rows)
    refused = subprocess.run([os.environ["PROGRAM"], "office"], capture_output=True, text=True)
    assert refused.returncode == 1, refused.returncode
    return refused.stderr.splitlines()[:-1]


keepings = {
    f"f-{n}": [{"on": "2025-01-01", "title": f"Box {n}", "choice": "keep_permanently"}] for n in range(COUNT)
}
write("office/decisions/Ashby.json", json.dumps({"decisions": keepings}))
write("office/holds.csv", HOLD_HEADINGS + f"Ashby,F-{HELD},,Audit,\n")
write("office/inventory.csv", inventory)
program = timed("open kept", lambda: Running("office"))
timed("ask", lambda: program.press("/F-0\ru", "F-0 (Box 0) was kept permanently."))
timed("take back", lambda: program.press("y", "Taken back: F-0 kept permanently."))
rows = inventory.removeprefix(FILE_HEADINGS)
write("office/inventory.csv", FILE_HEADINGS + rows.replace("F-", "G-"))
timed("reload renumbered", lambda: program.press("r", "Ashby no longer has F-1 (Box 1)"))
program.press("\r", "? keys")
program.quit()

lines = timed("renumbered", lambda: mistakes_with(rows.replace("F-", "G-")))
assert len(lines) == COUNT and sum("no longer has" in line for line in lines) == COUNT - 1
lines = timed("broken", lambda: mistakes_with(rows.replace("Box", "Box,")))
assert [line.split(":")[0] for line in lines] == [f"inventory.csv, row {n + 2}" for n in range(COUNT)]
lines = timed("open quote", lambda: mistakes_with(rows.replace("Box", '"Box', 1)))
assert len(lines) == 1 and lines[0].endswith("wasn't checked"), lines[:3]
