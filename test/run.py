#!/usr/bin/env python3
"""Works through the letter in README.md with the built program and the sample schedule."""
from terminal import SAMPLE, Terminal

with Terminal(SAMPLE) as terminal:
    terminal.expect("", "transmissions")
    terminal.expect("5880\tEnglish\t7:15pm\t8 Jan 2027\tNew York", "Sat 9 Jan 0015 UTC")
    terminal.expect("\r", "Letterbox, in English")
    terminal.expect("\x1b[C", "from Fri 8 Jan 2300 UTC")
    terminal.quit()
