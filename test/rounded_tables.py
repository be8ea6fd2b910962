#!/usr/bin/env python3
"""Checks that a rounded table of every mix's combined reach is called contradictory in ten seconds."""
import math
import random
import sys
from fractions import Fraction

sys.dont_write_bytecode = True
from support.campaigns import CHANNELS, Count, hidden_audience, reach_campaign, size_of, subsets, text_of
from support.checks import audit_contradiction
from support.program import run_quickly
from support.reports import cut_contradictions


def table(audience, unit):
    """Returns the reach of each mix of channels, to the nearest `unit` people."""
    counts = []
    for bits in range(1, 2 ** len(CHANNELS)):
        mix = [name for at, name in enumerate(CHANNELS) if bits >> at & 1]
        group = lambda seen, mix=mix: not seen.isdisjoint(mix)
        counts.append(Count(" or ".join(mix), group, "=", unit * round(Fraction(size_of(group, audience), unit))))
    return reach_campaign(CHANNELS, counts)


def audit_rounded(campaign):
    result = run_quickly(text_of(campaign))
    assert result.returncode == 1, result
    for section in cut_contradictions(result.stdout):
        audit_contradiction(section, campaign, ())


def audit_independent_channels():
    shares = [Fraction(percent, 100) for percent in [22, 20, 27, 21, 17, 26, 32, 46]]
    audience = {
        seen: 10**6 * math.prod(share if name in seen else 1 - share for name, share in zip(CHANNELS, shares))
        for seen in subsets(CHANNELS)
    }
    result = run_quickly(text_of(table(audience, 1)), ["--brief", "--ask", "only email"])
    summary = "reached: at least 918,839, at most 918,839\nonly email: at least 22,891, at most 22,891\n"
    assert (result.returncode, result.stdout) == (0, summary), result
    audit_rounded(table(audience, 1000))


def audit_drawn(seed):
    rng = random.Random(seed)
    unit = rng.choice([10, 100, 1000, 10**6])
    campaign = table(hidden_audience(rng, unit * rng.choice([30, 300, 1000]), CHANNELS), unit)
    if seed % 3 == 1:
        campaign.counts.sort(key=lambda count: count.phrase.count(" or "))
    elif seed % 3 == 2:
        rng.shuffle(campaign.counts)
    audit_rounded(campaign)


if __name__ == "__main__":
    audit_independent_channels()
    for seed in range(12):
        audit_drawn(seed)
