#!/usr/bin/env python3
"""Checks that one count that's off by one is dealt with in ten seconds, among all 28 pairs."""
import sys

sys.dont_write_bytecode = True
from audit import run_quickly, run_text, saved_input


def audit_slip(text, slip):
    """The slip has to be named, and without any one named count, whole people fit the others."""
    result = run_quickly(text)
    named = [line.split(": ")[1] for line in result.stdout.splitlines() if line.startswith("  line ")]
    assert result.returncode == 1 and slip in named, result
    for dropped in named:
        others = [text.splitlines()[0]] + [count for count in named if count != dropped]
        assert run_text("\n".join(others), ["--brief"]).stdout.startswith("reached: "), dropped


def audit_saved():
    text = saved_input("frequencies.txt")
    result = run_quickly(text, ["--brief"])
    assert (result.returncode, result.stdout) == (0, "reached: at least 271, at most 274\n"), result
    audit_slip(text.replace("exactly 5 channels = 2", "exactly 5 channels = 3"), "exactly 5 channels = 3")


if __name__ == "__main__":
    audit_saved()
