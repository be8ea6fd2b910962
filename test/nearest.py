#!/usr/bin/env python3
"""Checks that the audience under each bound is within 16 people of it, wherever one can be."""
import random
import sys

sys.dont_write_bytecode = True
from support.campaigns import CHANNELS, QUESTIONS, Campaign, Count, exact_counts, frequency, hidden_audience
from support.campaigns import only, random_phrase, size_of, totals_and_pairs
from support.program import run, run_text, saved_input
from support.reports import audited, cut_answers, cut_bounds, number, read, read_bound


def drawn_campaign(seed):
    rng = random.Random(seed)
    channels = CHANNELS[: 5 + seed % 3]
    hidden = hidden_audience(rng, rng.choice([100, 2000, 10**5, 10**7]), channels)
    groups = totals_and_pairs(channels) + [*map(only, channels)]
    groups += [frequency("exactly", n) for n in rng.sample(range(2, 6), rng.randint(0, 2))]
    questions = [frequency("at least", rng.randint(3, 5)), random_phrase(rng, channels)]
    return Campaign(channels, exact_counts(groups, hidden), {"reached": QUESTIONS["reached"], **dict(questions)})


def limited_bounds(sections, campaign):
    """Yields each bound that there is, after its question and its sign."""
    assert list(sections) == list(campaign.questions), sections
    for question, section in sections.items():
        for sign, text in zip([-1, 1], cut_bounds(section)):
            if not text.startswith("No upper bound"):
                yield question, sign, read_bound(text, sign, campaign)


def audit_nearest(seed):
    campaign = drawn_campaign(seed)
    summary, sections = cut_answers(run(campaign).stdout)
    assert run(campaign, ["--brief"]).stdout == summary, seed

    bounds = list(limited_bounds(sections, campaign))
    rivals = [bound.example for *_, bound in bounds]
    for question, sign, bound in bounds:
        group = campaign.questions[question]
        distance = abs(size_of(group, bound.example) - bound.people)
        assert all(abs(size_of(group, rival) - bound.people) >= distance for rival in rivals), (seed, question)
        audited["unconfirmed"] += distance > 0

        # It may be further off only if a count that's any nearer contradicts the others.
        if distance > 16:
            nearer = Count(question, group, ">=" if sign > 0 else "<=", bound.people - sign * 16)
            result = run(campaign._replace(counts=campaign.counts + [nearer]))
            assert result.returncode == 1, (seed, question, distance)


def audit_stuck_at_bound():
    report = run_text(saved_input("stuck_at_bound.txt")).stdout
    (size,) = read(r".*\nAt least 18,687, .*? was found has (\S+):.*", report)
    assert 0 < number(size) - 18_687 <= 16, size


if __name__ == "__main__":
    audit_stuck_at_bound()
    for seed in range(200):
        audit_nearest(seed)
    assert audited["unconfirmed"] > 0
