#!/usr/bin/env python3
"""Checks what --next prints as a reader would, carries out its studies, and ranks them afresh."""
import math
import random
import sys
from fractions import Fraction
from itertools import combinations

sys.dont_write_bytecode = True
from support.campaigns import CHANNELS, QUESTIONS, Campaign, exact_counts, hidden_audience, mixed_campaign
from support.campaigns import overlap, random_phrase, subsets, text_of, totals_and_pairs
from support.program import run, run_quickly
from support.reports import audited, cut_answers, number, read, read_sum, written


# A slow model of a promise, which is the most that a question's size can differ between two audiences
# that fit the counts and give the study the same results. They may have fractions of people.


def maximize(objective, rows):
    """A textbook simplex for rows of (coefficients, relation, number). None means no limit."""
    width, slack = len(objective) + len(rows), {"<=": 1, "=": 0, ">=": -1}
    table = [
        [*map(Fraction, [*row, *(slack[relation] * (other == at) for other in range(len(rows))), people])]
        for at, (row, relation, people) in enumerate(rows)
    ]
    basis = [None] * len(rows)  # None is an artificial variable, which has to end up at 0.
    gains = [*map(Fraction, objective + [0] * (len(rows) + 1))]
    shortfall = [sum(column) for column in zip(*table)]

    for goal in shortfall, gains:
        while (column := next((at for at in range(width) if goal[at] > 0), None)) is not None:
            blocking = [
                (row[-1] / row[column], -1 if basis[at] is None else basis[at], at)
                for at, row in enumerate(table)
                if row[column] > 0 or (row[column] < 0 and basis[at] is None and goal is gains)
            ]
            if not blocking:
                return None
            at = min(blocking)[2]
            table[at], basis[at] = [each / table[at][column] for each in table[at]], column
            for row in table[:at] + table[at + 1 :] + [shortfall, gains]:
                if factor := row[column]:
                    row[:] = [own - factor * other for own, other in zip(row, table[at])]
        assert shortfall[-1] == 0
    return -gains[-1]


def exact_promise(campaign, question, groups):
    people = subsets(campaign.channels)

    def row(group, first, second):
        return [first * group(seen) for seen in people] + [second * group(seen) for seen in people]

    rows = [(row(count.group, *half), count.relation, count.people) for count in campaign.counts for half in [(1, 0), (0, 1)]]
    return maximize(row(question, 1, -1), rows + [(row(group, 1, -1), "=", 0) for group in groups.values()])


def ranking(campaign, question, studies, width):
    promises = [(name, exact_promise(campaign, question, groups)) for name, groups in studies.items()]
    better = [(name, exact) for name, exact in promises if exact is not None and math.floor(exact) < width]
    audited["no promise"] += any(exact is None for _, exact in promises)
    audited["more than five"] += len(better) > 5
    return sorted(better, key=lambda each: math.floor(each[1]))[:5]


# Reading a report


def audit_side(text, sign, campaign, question, groups):
    """Returns the total of an upper or a lower sum's counts, and the rows of its unknowns."""
    if text == " 0 (the empty sum)\n":
        text = "\n    = 0\n"
    known, unknown, printed, rest = read(r"\n((?:[^\n]*  line [^\n]*\n)*)((?:[^\n]*\n)*)    = (\S+)(.*)\n", text)
    total, times = read_sum(known, campaign, sign)
    assert number(printed) == total and rest == (" and the unknowns" if unknown else ""), text

    unknowns = [read(r" +([+-]\S+) x +\?  unknown: (.*)", row) for row in unknown.splitlines()]
    for weight, phrase in unknowns:
        for seen in filter(groups[phrase], times):
            times[seen] += number(weight)
    assert all(sign * times[seen] >= sign * question(seen) for seen in times), text
    return total, unknowns


def audit_promise(text, campaign, question, studies):
    """Returns a study's name, and what its sums prove before rounding."""
    name, printed, upper, lower, ending = read(
        r"(.*?), at most (\S+) wide, by these sums:\n  Upper:(.*)  Lower:(.*)  Upper less lower = (.*)\n", text
    )
    most, upper_unknowns = audit_side(upper, 1, campaign, question, studies[name])
    fewest, lower_unknowns = audit_side(lower, -1, campaign, question, studies[name])
    exact = most - fewest
    assert upper_unknowns == lower_unknowns and number(printed) == math.floor(exact), text
    assert ending == written(exact) + ("" if exact.denominator == 1 else f", which rounds down to {printed}"), text
    audited["rounded promise"] += exact.denominator > 1
    audited["several unknowns"] += len(upper_unknowns) > 1
    return name, exact


def width_in(line):
    fewest, most = read(r".*: at least ([\d,]*\d).*, (?:at most ([\d,]+).*|with no upper bound)", line)
    return number(most) - number(fewest) if most else math.inf


def outlook(width, listed):
    lines = ["now unlimited" if width == math.inf else f"now {written(width)} wide"]
    lines += [f"after {name}: at most {math.floor(exact):,} wide" for name, exact in listed]
    lines += ["no study is sure to narrow it"] * (not listed and width > 0)
    return "".join(f"  {line}\n" for line in lines)


def printed_by(campaign, *options, extra=()):
    result = run(campaign, options, extra)
    assert result.returncode == 0 and result.stderr == "", result
    return result.stdout


def audit_next(campaign, given, hidden):
    """`given` has each study's groups by their phrases, and `hidden` supplies their results."""
    extra = [f"study {name}: {', '.join(groups)}" for name, groups in given.items()]
    studies = given or {phrase: {phrase: group} for phrase, group in totals_and_pairs(campaign.channels)}

    plain = printed_by(campaign)
    assert printed_by(campaign, extra=extra) == plain
    plain_summary, plain_sections = cut_answers(plain)
    summary, sections = cut_answers(printed_by(campaign, "--next", extra=extra))
    assert printed_by(campaign, "--next", "--brief", extra=extra) == summary

    expected = ""
    for at, (line, phrase) in enumerate(zip(plain_summary.splitlines(), campaign.questions, strict=True)):
        question = campaign.questions[phrase]
        bounds, *proofs = sections[phrase].split("\nAfter ")
        assert bounds == plain_sections[phrase], sections[phrase]
        listed = [audit_promise(text, campaign, question, studies) for text in proofs]
        expected += f"{line}\n{outlook(width_in(line), listed)}"
        if len(campaign.channels) <= 4:
            assert listed == ranking(campaign, question, studies, width_in(line)), (campaign, extra, line)

        for name, exact in listed:
            results = exact_counts(studies[name].items(), hidden)
            after = printed_by(campaign._replace(counts=campaign.counts + results), "--brief")
            assert width_in(after.splitlines()[at]) <= math.floor(exact) < width_in(line), (after, name)
            audited["newly limited"] += width_in(line) == math.inf
    assert summary == expected, summary


# The audits


def audit_mixed(seed):
    rng, channels = random.Random(seed), CHANNELS[: seed % 8 + 1]
    campaign, hidden = mixed_campaign(rng, channels, rng.choice([3, 1000, 10**6, 10**20]))
    given = {
        f"s{at}": dict(random_phrase(rng, channels) for _ in range(rng.randint(1, 3)))
        for at in range(rng.choice([0, 3, 8]))
    }
    audit_next(campaign, given, hidden)


def audit_overlaps(seed, channels, pairs):
    """With a few pairs, --next has five seconds for five questions."""
    rng = random.Random(seed)
    hidden = hidden_audience(rng, 10**6, channels)
    known = [*combinations(channels, 1), *rng.sample(list(combinations(channels, 2)), pairs)]
    counts = exact_counts(map(overlap, known), hidden)
    campaign = Campaign(channels, counts, {**QUESTIONS, "exactly 2 channels": lambda seen: len(seen) == 2})
    audit_next(campaign, {}, hidden)

    result = run_quickly(text_of(campaign), ["--next"], seconds=5)
    assert result.returncode == 0 and result.stderr == "", result


if __name__ == "__main__":
    for seed in range(96):
        audit_mixed(seed)
    for seed in range(3):
        audit_overlaps(seed, CHANNELS[:4], seed)
        audit_overlaps(seed, CHANNELS, 6)

    for kind in ["no promise", "more than five", "rounded promise", "several unknowns", "newly limited", "<=", ">="]:
        assert audited[kind] > 0, kind
