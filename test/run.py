#!/usr/bin/env python3
"""Works through some letters with the built program and the sample schedule."""
import os
import subprocess

from terminal import DOWN, ENTER, ESCAPE, RIGHT, SAMPLE, Terminal

with Terminal(SAMPLE) as terminal:
    terminal.expect("", "transmissions")
    terminal.expect("5880\tEnglish\t7:15pm\t8 Jan 2027\tNew York", "Sat 9 Jan 0015 UTC")
    terminal.expect(ENTER, "Letterbox, in English")
    terminal.expect(RIGHT, "from Fri 8 Jan 2300 UTC")
    terminal.quit()

with Terminal("--ours", "Radio Meridian", "--ours", "radio carpathia", SAMPLE) as terminal:
    terminal.expect("", "transmissions")
    terminal.expect(f"9400\tEnglish\t1930\t5 Jan 2027{ENTER}", "Score 98: 5 kHz off (-2)")
    terminal.expect(f"{ESCAPE}{DOWN}{DOWN}{ENTER}", "Score 83: 5 kHz off (-2), another station (-15)")
    terminal.quit()

for also in [], ["--ours", "Radio Meridian"]:
    command = [os.environ["PROGRAM"], "--ours", "Meridian", *also, SAMPLE]
    refused = subprocess.run(command, capture_output=True, text=True, timeout=50)
    assert (refused.returncode, refused.stdout) == (1, ""), refused
    assert refused.stderr == "shortwave: no loaded schedule has the station Meridian\n", refused

assert b"--ours STATION" in subprocess.check_output([os.environ["PROGRAM"], "--help"], timeout=50)
