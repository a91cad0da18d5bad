#!/usr/bin/env python3
"""Finds one transmission among 200,000, which is some twenty seasons of the whole world's."""
import random
import time

from terminal import CTRL_N, CTRL_U, ENTER, ESCAPE, Terminal

ROWS = 200_000
pick = random.Random(1)

with open("large.csv", "w") as file:
    file.write("khz,start,end,days,season,station,program,language,site,location,beam\n")
    file.write("9421,1900,1930,Fri,B26,Wanted,Needle,Hausa,Site,0N 8.5E,0\n")
    for _ in range(ROWS - 1):
        cells = [
            pick.randrange(5800, 18000, 5),
            f"{pick.randrange(24):02}00",
            f"{pick.randrange(24):02}30",
            pick.choice(["daily", "Mon-Fri", "Sat Sun"]),
            f"{pick.choice('AB')}{pick.randrange(18, 28)}",
            f"Station {pick.randrange(300)}",
            f"Program {pick.randrange(5)}",
            pick.choice(["English", "Hausa", "Spanish", "Portuguese", "Mandarin"]),
            "Site",
            f"{pick.randrange(-60, 70)} {pick.randrange(-180, 180)}",
            pick.randrange(360),
        ]
        file.write(",".join(map(str, cells)) + "\n")

# Every row of the second copy is a repeat.
with Terminal("large.csv", "large.csv") as terminal:
    for step, keys, text in [
        ("load", "", f"{ROWS} of {ROWS:,} transmissions"),
        ("rank all by beam", "\t\t\t\tKano", "Africa/Lagos"),
        ("rank all by a week", "\t\t\t\t20:10", "1910 UTC"),
        ("rank all by an hour", f"{CTRL_U}8:10", "0710 or 1910 UTC"),
        ("rank all by a range", f"{CTRL_U}1-12:59", "0000-1159 or 1200-2359 UTC"),
        ("rank all by the night", f"{CTRL_U}night", "2000-0400 UTC"),
        ("type the rest", f"{CTRL_U}20:10\t8 Jan 2027\t\t\t9421\tHausa", "hausa"),
        ("open", ENTER, "Needle, in Hausa"),
        ("go back to the first field", ESCAPE, "Reception report"),
        ("open a range", f"\t\t{CTRL_U}8-8:30{ENTER}", "Needle, in Hausa"),
    ]:
        began = time.monotonic()
        terminal.expect(keys, text)
        print(f"{step}: {time.monotonic() - began:.2f} s")
    terminal.quit()

# Half of the stations are ours.
ours = [word for number in range(150) for word in ("--ours", f"station {number}")]
began = time.monotonic()
with Terminal(*ours, "large.csv") as terminal:
    terminal.expect("", f"{ROWS} of {ROWS:,} transmissions")
    terminal.expect("\t\t8-9pm\t\tKano", "1900-2000 UTC")
    terminal.expect(f"{CTRL_N}9421-9421{ENTER}", "Score 85: another station (-15)")
    terminal.quit()
print(f"load and rank with 150 names of ours: {time.monotonic() - began:.2f} s")
