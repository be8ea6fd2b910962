#!/usr/bin/env python3
"""Runs the program on campaigns of up to eight channels, and checks each report as a reader would.

Each campaign's counts are taken from a hidden audience. Between them, they have every kind of count,
bound and contradiction.
"""
import random
import sys
import time
from collections import Counter
from itertools import combinations, combinations_with_replacement

sys.dont_write_bytecode = True
from support.campaigns import CHANNELS, QUESTIONS, Campaign, Count, exact_counts, fits, frequency
from support.campaigns import hidden_audience, mixed_campaign, overlap, random_phrase, reach_campaign, size_of
from support.campaigns import subsets
from support.checks import TOO_MANY, audit_answers, audit_contradictions
from support.reports import audited


def audit_overlaps(seed, scale, overlaps, unconfirmed=0):
    """`overlaps` says how many overlaps of 2 channels are known, then of 3, and so on."""
    started, rng = time.monotonic(), random.Random(seed)
    hidden, known = hidden_audience(rng, scale, CHANNELS), list(combinations(CHANNELS, 1))
    for size, how_many in enumerate(overlaps, 2):
        known += rng.sample(list(combinations(CHANNELS, size)), how_many)
    counts = exact_counts(map(overlap, known), hidden)
    campaign = Campaign(CHANNELS, counts, QUESTIONS)
    assert audit_answers(campaign, [hidden]) == unconfirmed
    print(f"seed {seed}, {len(counts)} counts: {time.monotonic() - started:.1f}s")

    # A slip of the keyboard in one overlap has to be among the counts that are named.
    counts[-1] = counts[-1]._replace(people=counts[-1].people + sum(hidden.values()))
    (named,) = audit_contradictions(campaign)
    assert len(counts) + 1 in named


def audit_mixed(seed):
    """Returns how many bounds are unconfirmed."""
    rng = random.Random(seed)
    campaign, hidden = mixed_campaign(rng, CHANNELS[: seed % 8 + 1], rng.choice([3, 1000, 10**6, 10**20]))
    return audit_answers(campaign, [hidden])


def audit_slips(seed):
    """Adds counts that each go against one that's there, and shuffles them in."""
    rng = random.Random(seed)
    campaign, _ = mixed_campaign(rng, CHANNELS[: seed % 8 + 1], rng.choice([1000, 10**6, 10**20]))
    for count in rng.sample(campaign.counts, min(len(campaign.counts), 3)):
        if count.relation != ">=":
            campaign.counts.append(count._replace(relation=">=", people=count.people + rng.choice([1, 123_456])))
        elif count.people > 0:
            campaign.counts.append(count._replace(relation="<=", people=rng.randrange(count.people)))
        else:
            campaign.counts.append(Count("email and no email", lambda seen: False, "=", 1))
    rng.shuffle(campaign.counts)
    audit_contradictions(campaign)


def audit_halves(seed):
    """Takes counts from a few half people, and compares the report with a list of every audience."""
    rng, channels, most = random.Random(seed), CHANNELS[:3], 3
    halves = Counter(rng.sample(subsets(channels), rng.randint(3, 2 * most)))
    counts = [Count("everyone", lambda seen: True, "<=", most)]
    for phrase, group in (random_phrase(rng, channels) for _ in range(20)):
        if size_of(group, halves) % 2 == 0:
            counts.append(Count(phrase, group, rng.choice(["=", "=", "<=", ">="]), size_of(group, halves) // 2))

    # These are all the audiences under the cap, and those with one person more.
    people = (combinations_with_replacement(subsets(channels), size) for size in range(most + 2))
    everybody = [Counter(audience) for of_a_size in people for audience in of_a_size]
    campaign = Campaign(channels, counts, QUESTIONS)
    if fitting := [audience for audience in everybody if fits(audience, counts)]:
        audited["unconfirmed"] += audit_answers(campaign, fitting)
    else:
        audit_contradictions(campaign, everybody)


def audit_odd_total():
    """Each person is counted an even number of times, and yet the counts add up to an odd number."""
    counts = [
        Count(f"{name} and no social", lambda seen, name=name: name in seen and "social" not in seen, "=", 10**6)
        for name in CHANNELS[:3]
    ]
    counts += [
        Count("exactly 1 channel and no social", lambda seen: len(seen) == 1 and "social" not in seen, "=", 10**6 + 1),
        Count("only email and webinar and search", lambda seen: seen == set(CHANNELS[:3]), "=", 0),
    ]
    assert audit_contradictions(Campaign(CHANNELS[:4], counts, QUESTIONS)) == [{2, 3, 4, 5, 6}]


def fixing(rng, phrase, group, hidden):
    """Returns counts that leave a group just one size, in one of the ways to say so."""
    others = f"reached and not {phrase}", lambda seen: len(seen) > 0 and not group(seen)
    ways = [
        [(phrase, group, "=")],
        [(phrase, group, "<=")] + [(phrase, group, ">=")] * (size_of(group, hidden) > 0),
        [("reached", QUESTIONS["reached"], "="), (*others, "=")],
    ]
    return [Count(phrase, group, relation, size_of(group, hidden)) for phrase, group, relation in rng.choice(ways)]


def audit_remainders(seed):
    """Those who aren't counted saw a multiple of 2 or 3 channels, so no total can be off by one."""
    rng = random.Random(seed)
    channels, prime = CHANNELS[: rng.randint(4, 7)], rng.choice([2, 2, 3])
    most, scale = rng.randint(4, len(channels)), rng.choice([3, 1000, 10**20])
    sizes = [n for n in range(1, most + 1) if n % prime == 0 or rng.random() < 0.7]
    hidden = {seen: rng.randint(0, scale) for seen in subsets(channels) if len(seen) in sizes}

    counts = exact_counts([overlap([name]) for name in channels], hidden)
    fixed = [frequency("exactly", n) for n in range(1, most + 1) if n % prime != 0]
    fixed += [frequency("at least", most + 1)] if most < len(channels) else []
    for phrase, group in fixed:
        counts += fixing(rng, phrase, group, hidden)
    audit_answers(reach_campaign(channels, counts), [hidden])

    counts[0] = counts[0]._replace(people=counts[0].people + 1)
    (named,) = audit_contradictions(reach_campaign(channels, counts), TOO_MANY)
    assert 2 in named, (seed, named)


if __name__ == "__main__":
    for seed, scale in enumerate([30, 1000, 10**6, 10**9]):
        audit_overlaps(seed, scale, [6])
        audit_overlaps(seed, scale, [20, 6])
        audit_overlaps(seed, scale, [28])
    audit_overlaps(24, 5, [28], unconfirmed=1)
    audit_overlaps(11, 10**6, [28, 8], unconfirmed=1)
    audit_overlaps(4, 10**30, [28])
    audit_overlaps(5, 10**6, [28, 56, 70, 56, 28, 8, 1])

    unconfirmed = [seed for seed in range(400) if audit_mixed(seed) > 0]
    assert unconfirmed == [], unconfirmed

    for seed in range(200):
        audit_slips(seed)
        audit_halves(seed)
    audit_odd_total()
    for seed in range(60):
        audit_remainders(seed)

    kinds = "= <= >= and or not no only everyone reached least most exactly".split()
    kinds += ["rounded up", "rounded down", "no upper bound", "unconfirmed"]
    for kind in kinds + ["by cases", "by remainder", "several contradictions"]:
        assert audited[kind] > 0, kind
