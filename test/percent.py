#!/usr/bin/env python3
"""Works out each report with --percent from the one without it, and compares the two."""
import math
import random
import re
import sys
from fractions import Fraction

sys.dont_write_bytecode = True
from support.campaigns import CHANNELS, Count, mixed_campaign, size_of, subsets
from support.program import run
from support.reports import audited, cut_answers, number

EVERYONE = ["everyone", "email or (not email)", "at least 0 channels"]


def share(people, market, rounding):
    exact = Fraction(1000 * number(people), market)
    audited["exact" if exact.denominator == 1 else "rounded"] += 1
    return "{}.{}".format(*divmod(rounding(exact), 10))


def line_in_percent(line, market):
    if match := re.fullmatch(r"(.*: at least )([\d,]*\d)(.*, at most )([\d,]+)(.*)", line):
        name, fewest, between, most, rest = match.groups()
        return f"{name}{share(fewest, market, math.floor)}%{between}{share(most, market, math.ceil)}%{rest}"
    if match := re.fullmatch(r"(  now |  after .*: at most )([\d,]+) wide", line):
        audited[line.split()[0]] += 1
        return f"{match[1]}{share(match[2], market, math.ceil)} points wide"
    assert line == "  no study is sure to narrow it", line
    audited["no study"] += 1
    return line


def report_in_percent(report, market):
    summary, _ = cut_answers(report)
    return "".join(line_in_percent(line, market) + "\n" for line in summary.splitlines()) + report[len(summary) :]


def market_of(campaign):
    people = subsets(campaign.channels)
    return next((count.people for count in campaign.counts if count.relation == "=" and all(map(count.group, people))), 0)


def audit_percent(seed):
    rng = random.Random(seed)
    campaign, hidden = mixed_campaign(rng, CHANNELS[: seed % 8 + 1], rng.choice([1, 3, 1000, 10**6, 10**30]))
    size = rng.choice([sum(hidden.values())] * 7 + [0])
    everyone = Count(rng.choice(EVERYONE), lambda seen: True, rng.choice(["="] * 6 + ["<=", ">="]), size)
    campaign.counts.insert(rng.randint(0, len(campaign.counts)), everyone)

    options = [option for option in ["--next", "--brief"] if rng.random() < 0.5]
    plain, result = run(campaign, options), run(campaign, options + ["--percent"])
    printed, market = (result.returncode, result.stdout, result.stderr), market_of(campaign)
    if plain.returncode == 1:
        assert printed == (1, plain.stdout, ""), result
        audited["contradictory"] += 1
    elif market == 0:
        assert printed[:2] == (2, "") and "--percent needs a count of `everyone` above 0" in result.stderr, result
        audited["no market"] += 1
    else:
        assert printed == (0, report_in_percent(plain.stdout, market), ""), result
        if size == sum(hidden.values()):
            audit_real_shares(result.stdout, campaign, hidden)


def audit_real_shares(report, campaign, hidden):
    """The audience that the counts were taken from is inside each range, however that was rounded."""
    ranges = re.findall(r"at least (\S+)%.*, at most (\S+)%", report)
    for group, (fewest, most) in zip(campaign.questions.values(), ranges, strict=True):
        real = Fraction(100 * size_of(group, hidden), sum(hidden.values()))
        assert 0 <= Fraction(fewest) <= real <= Fraction(most) <= 100, report


if __name__ == "__main__":
    for seed in range(160):
        audit_percent(seed)

    for kind in ["exact", "rounded", "now", "after", "no study", "contradictory", "no market"]:
        assert audited[kind] > 0, kind
