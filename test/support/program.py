"""Runs the built program, $PROGRAM."""
import os
import resource
import subprocess
from pathlib import Path

from .campaigns import text_of


def run_text(text, options=(), **settings):
    return subprocess.run([os.environ["PROGRAM"], *options], input=text, text=True, capture_output=True, **settings)


def run(campaign, options=(), extra_lines=()):
    return run_text(text_of(campaign, extra_lines), options)


def run_quickly(text, options=(), seconds=10):
    """The limit is on the program's own time, so that a busy machine doesn't count."""
    result = run_text(text, options, preexec_fn=lambda: resource.setrlimit(resource.RLIMIT_CPU, (seconds, seconds)))
    assert result.returncode >= 0, f"this took over {seconds} seconds:\n{text}"
    return result


def saved_input(name):
    return (Path(__file__).parent.parent / "inputs" / name).read_text()
