#!/usr/bin/env python3
"""Goes through a day's work in the built program."""
import os
import shutil
import subprocess

from driver import FILE_HEADINGS, HOLD_HEADINGS, Running, write

write("office/schedules/Ashby.csv", "series,title,keep,after\nF,Invoices,7 years,closed\n")
write("office/holds.csv", HOLD_HEADINGS + "Ashby,F-3,,Audit,\n")
write(
    "office/inventory.csv",
    FILE_HEADINGS + "".join(f"Ashby,F-{n},Invoices,F,,200{n}-12-31,,,\n" for n in (1, 2, 3)),
)

program = Running("office")
program.press("\x1b[B", "Due since 2010-01-01.")
program.press("p", "F-2 is kept permanently.")
program.press("\x1b[Aa", "F-1 is approved for destruction.")
program.press("u", "Taken back: F-1 approved for destruction.")
program.press("a", "F-1 is approved for destruction.")
program.quit()

program = Running("office")
program.press("\x1b[C", "Due 0 Approved 1 Staying 2")
program.press("\x1b[C" * 4 + "w", "Wrote lists/Ashby-1.txt, with 1 file.")
program.press("sy", "may now be destroyed")
program.press("d", "Record 1 file of Ashby's")
program.press("Shredded\rTown clerk\ry", "wrote certificates/Ashby-1.txt.")
program.quit()

with open("office/certificates/Ashby-1.txt") as file:
    certificate = file.read()
assert "F-1 (Invoices)" in certificate and "with 1 file." in certificate, certificate

shutil.rmtree("office/certificates")
program = Running("office")
program.press("/F-1\r", "Method: Shredded. Witness: Town clerk.")
program.press("c", "Wrote certificates/Ashby-1.txt again.")
program.quit()

with open("office/certificates/Ashby-1.txt") as file:
    assert file.read() == certificate

with open("office/lists/Ashby-1.txt") as file:
    sheet = file.read()
assert "F-1" in sheet and "F-2" not in sheet and "F-3" not in sheet, sheet

shutil.rmtree("office/decisions")
refused = subprocess.run([os.environ["PROGRAM"], "office"], capture_output=True, text=True)
assert refused.returncode == 1, refused
assert refused.stderr.startswith("decisions/Ashby.json: it's missing"), refused
