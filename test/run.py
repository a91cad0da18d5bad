#!/usr/bin/env python3
"""Types into the built program, with the sample schedule loaded."""
from terminal import SAMPLE, Terminal

with Terminal(SAMPLE) as terminal:
    terminal.expect("", "Radio Meridian")
    terminal.quit()
