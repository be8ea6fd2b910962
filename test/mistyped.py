#!/usr/bin/env python3
"""Checks that one count that's off by one is dealt with in ten seconds, among all 28 pairs."""
import random
import sys
from collections import Counter

sys.dont_write_bytecode = True
from support.campaigns import CHANNELS, exact_counts, frequency, only, reach_campaign, text_of
from support.campaigns import totals_and_pairs
from support.program import run_quickly, run_text, saved_input


def audit_slip(text, slip):
    """The slip has to be named, and without any one named count, whole people fit the others."""
    result = run_quickly(text)
    named = [line.split(": ")[1] for line in result.stdout.splitlines() if line.startswith("  line ")]
    assert result.returncode == 1 and slip in named, result
    channels = next(line for line in text.splitlines() if line.startswith("channels:"))
    for dropped in named:
        others = [channels] + [count for count in named if count != dropped]
        assert run_text("\n".join(others), ["--brief"]).stdout.startswith("reached: "), dropped


def audit_saved():
    text = saved_input("frequencies.txt")
    result = run_quickly(text, ["--brief"])
    assert (result.returncode, result.stdout) == (0, "reached: at least 271, at most 274\n"), result
    audit_slip(text.replace("exactly 5 channels = 2", "exactly 5 channels = 3"), "exactly 5 channels = 3")
    audit_slip(saved_input("few_saw_all.txt"), "exactly 2 channels = 98")


def drawn_campaign(seed):
    """Its last count is the one that's off."""
    rng = random.Random(seed)
    chances = {name: rng.uniform(0.01, rng.choice([0.4, 0.7])) for name in CHANNELS}
    people = range(rng.choice([100, 300, 1000]))
    hidden = Counter(frozenset(name for name in CHANNELS if rng.random() < chances[name]) for _ in people)
    groups = totals_and_pairs(CHANNELS) + [*map(only, CHANNELS)]
    counts = exact_counts(groups + [frequency("exactly", n) for n in rng.sample(range(2, 9), 3)], hidden)
    counts[-1] = counts[-1]._replace(people=abs(counts[-1].people + rng.choice([-1, 1])))
    return reach_campaign(CHANNELS, counts)


def audit_drawn(seed):
    """Returns whether it takes whole people to show the slip. Some slips still leave an audience."""
    campaign = drawn_campaign(seed)
    result = run_quickly(text_of(campaign))
    is_named = f"\n  line {len(campaign.counts) + 1}: " in result.stdout
    assert result.returncode == (1 if is_named else 0), (seed, result)
    return is_named and "whole people" in result.stdout


if __name__ == "__main__":
    audit_saved()
    assert sum(map(audit_drawn, range(60))) > 0
