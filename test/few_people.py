#!/usr/bin/env python3
"""Audits campaigns of a few people on eight channels, which are among the hardest for the search."""
import random
import sys
from collections import Counter

sys.dont_write_bytecode = True
from support.campaigns import CHANNELS, exact_counts, frequency, overlap, reach_campaign
from support.checks import TOO_MANY, audit_answers, audit_contradictions
from support.program import run


def audit_few_people(seed):
    """A dozen people or fewer, with a slip, either get audiences that fit or a contradiction."""
    rng = random.Random(seed)
    sizes = [rng.randint(3, 6), 8]
    hidden = Counter(frozenset(rng.sample(CHANNELS, rng.choice(sizes))) for _ in range(rng.randint(6, 12)))
    groups = [overlap([name]) for name in CHANNELS] + [overlap(rng.sample(CHANNELS, 2)) for _ in range(2)]
    groups += [frequency("exactly", n) for n in range(1, 9) if n not in sizes]
    counts = exact_counts(groups, hidden)
    counts[0] = counts[0]._replace(people=counts[0].people + rng.randint(1, 3))

    campaign = reach_campaign(CHANNELS, counts)
    if run(campaign).returncode == 0:
        audit_answers(campaign, [])
    else:
        audit_contradictions(campaign, TOO_MANY)


if __name__ == "__main__":
    for seed in range(10):
        audit_few_people(seed)
