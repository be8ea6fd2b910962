#!/usr/bin/env python3
"""Checks that --next is answered in ten seconds, on eight channels with all their pairs."""
import random
import sys

sys.dont_write_bytecode = True
from audit import run_quickly, saved_input

SUMMARIES = {
    "whole_market.txt": """\
reached: at least 81,708, at most 81,708
  now 0 wide
webinar and print and search: at least 0, at most 4,756
  now 4,756 wide
  no study is sure to narrow it
at least 7 channels: at least 0, at most 0
  now 0 wide
(not (events and radio and social)) and (events and no email): at least 21,741, at most 29,329
  now 7,588 wide
  no study is sure to narrow it
""",
    "many_limits.txt": """\
reached: at least 207, with no upper bound
  now unlimited
  after display: at most 167 wide
search or events: at least 90, at most 222
  now 132 wide
  after events: at most 90 wide
  after search: at most 97 wide
  after search and events: at most 104 wide
video and display and podcast: at least 0, at most 24
  now 24 wide
  no study is sure to narrow it
video or podcast or events: at least 175, at most 244
  now 69 wide
  after events: at most 33 wide
""",
}


if __name__ == "__main__":
    for name, summary in SUMMARIES.items():
        result = run_quickly(saved_input(name), ["--next", "--brief"])
        assert (result.returncode, result.stdout) == (0, summary), result
