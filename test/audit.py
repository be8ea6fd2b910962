#!/usr/bin/env python3
"""Runs the built program, $PROGRAM, on up to eight channels, and checks its report as a reader would.

Each campaign's counts are taken from a hidden audience. The audit uses only the printed text, and
its own idea of what each phrase means. A person is the set of channels that they saw.
"""
import math
import operator
import os
import random
import re
import resource
import subprocess
import time
from collections import Counter, namedtuple
from fractions import Fraction
from itertools import combinations, combinations_with_replacement
from pathlib import Path

CHANNELS = "email webinar search social video radio print events".split()
RELATIONS = {"=": operator.eq, "<=": operator.le, ">=": operator.ge}
QUESTIONS = {
    "reached": lambda seen: len(seen) > 0,
    "webinar and no email": lambda seen: "webinar" in seen and "email" not in seen,
    "at least 3 channels": lambda seen: len(seen) >= 3,
    "only search": lambda seen: seen == {"search"},
}

Count = namedtuple("Count", "phrase group relation people")
Campaign = namedtuple("Campaign", "channels counts questions")

# How often each kind of thing has been audited, to show that the campaigns reach them all.
audited = Counter()

# This stands for a list of every audience, where there are too many to list.
TOO_MANY = object()


def subsets(channels):
    return [frozenset(seen) for size in range(len(channels) + 1) for seen in combinations(channels, size)]


def size_of(group, audience):
    return sum(people for seen, people in audience.items() if group(seen))


def fits(audience, counts):
    return all(RELATIONS[count.relation](size_of(count.group, audience), count.people) for count in counts)


def text_of(campaign, extra_lines=()):
    lines = ["channels: " + ", ".join(campaign.channels)]
    lines += [f"{count.phrase} {count.relation} {count.people}" for count in campaign.counts]
    lines += ["? " + question for question in campaign.questions]
    return "\n".join([*lines, *extra_lines])


def run_text(text, options=(), **settings):
    return subprocess.run([os.environ["PROGRAM"], *options], input=text, text=True, capture_output=True, **settings)


def run(campaign, options=(), extra_lines=()):
    return run_text(text_of(campaign, extra_lines), options)


def run_quickly(text, options=()):
    """Allows ten seconds. That's of the program's own time, so that a busy machine doesn't count."""
    result = run_text(text, options, preexec_fn=lambda: resource.setrlimit(resource.RLIMIT_CPU, (10, 10)))
    assert result.returncode >= 0, f"this took over ten seconds:\n{text}"
    return result


def saved_input(name):
    return (Path(__file__).parent / "inputs" / name).read_text()


# Reading a report


def read(pattern, text):
    """The pattern has to match all of the text, so that nothing is printed without being audited."""
    match = re.fullmatch(pattern, text, re.S)
    assert match, (pattern, text)
    return match.groups()


def written(value):
    return f"{value.numerator:,}" + (f"/{value.denominator:,}" if value.denominator > 1 else "")


def number(text):
    value = Fraction(text.replace(",", ""))
    assert text.removeprefix("+") == written(value), text
    return value


def read_count(text, campaign):
    """Returns the line of a quoted count, and the count that's really on that line."""
    line, statement = read(r"line (\d+): (.*)", text)
    assert int(line) >= 2, text
    count = campaign.counts[int(line) - 2]
    assert statement == f"{count.phrase} {count.relation} {count.people:,}", text
    return int(line), count


def read_person(phrase, campaign):
    seen = frozenset() if phrase == "not reached" else frozenset(read("only (.*)", phrase)[0].split(" and "))
    assert seen <= set(campaign.channels), phrase
    return seen


def read_sum(rows, campaign, sign):
    """Returns a printed sum's total, and how many times it counts each person.

    The sum is used as an upper limit if `sign` is 1, and as a lower one if it's -1.
    """
    total, times = Fraction(0), dict.fromkeys(subsets(campaign.channels), 0)
    for row in rows.splitlines():
        weight, people, quoted = read(r" +([+-]\S+) x +(\S+)  (line .*)", row)
        weight, (_, count) = number(weight), read_count(quoted, campaign)
        assert number(people) == count.people, row
        assert count.relation in ("=", "<=" if sign * weight > 0 else ">="), row
        total += weight * count.people
        for seen in filter(count.group, times):
            times[seen] += weight
        audited.update(word for word in re.findall(r"\w+", count.phrase) + [count.relation])
    return total, times


def read_example(rows, campaign):
    """Returns a printed audience, which has to be of whole people and fit every count."""
    example = {}
    for row in [] if rows == "  nobody at all\n" else rows.splitlines():
        people, phrase = read(r" +([\d,]+)  (.*)", row)
        seen = read_person(phrase, campaign)
        assert seen not in example, rows
        example[seen] = number(people)
    assert fits(example, campaign.counts), rows
    return example


def audit_bound(text, sign, campaign, group, hidden):
    """Returns the bound as the summary should show it."""
    side, direction = ("most", "down") if sign == 1 else ("least", "up")
    printed, argument, witness, rows = read(rf"At {side} (\S+), (.*?)\n(\w[^\n]*):\n(.+)", text)
    bound = number(printed)
    terms = read(r"by this sum:\n(.*\n)  = .*", argument)[0] if argument.startswith("by") else ""
    total, times = read_sum(terms, campaign, sign)
    assert all(sign * times[seen] >= sign * group(seen) for seen in times), text
    assert sign * bound == math.floor(sign * total), text
    assert all(sign * size_of(group, audience) <= sign * bound for audience in hidden), text

    rounding = "" if total == bound else f", which rounds {direction} to {printed}"
    by_sum = f"by this sum:\n{terms}  = {written(total)}{rounding}"
    assert argument == (by_sum if terms else "whatever the counts (the empty sum)."), text
    audited[f"rounded {direction}"] += total != bound

    size = size_of(group, read_example(rows, campaign))
    if size == bound:
        assert witness == "Attainable, as in this audience", text
        return f"at {side} {printed}"
    assert witness == f"Unconfirmed. The nearest audience that was found has {written(size)}", text
    return f"at {side} {printed} (unconfirmed)"


def audit_no_bound(text, campaign, group):
    (phrase,) = read(r'No upper bound, since no count limits "(.*)"\.\n', text)
    seen = read_person(phrase, campaign)
    assert group(seen), text
    assert all(count.relation == ">=" for count in campaign.counts if count.group(seen)), text
    audited["no upper bound"] += 1
    return "with no upper bound"


def audit_answers(campaign, hidden):
    """`hidden` lists some audiences that fit. Returns how many bounds are unconfirmed."""
    result = run(campaign)
    assert result.returncode == 0 and result.stderr == "", result
    summary, *sections = re.split(r"\n== (.*) ==\n", result.stdout)
    assert sections[::2] == list(campaign.questions), result
    expected = ""
    for (question, group), section in zip(campaign.questions.items(), sections[1::2]):
        lower, upper = read(r"(.*?\n)\n(.*)", section)
        fewest = audit_bound(lower, -1, campaign, group, hidden)
        if upper.startswith("No"):
            most = audit_no_bound(upper, campaign, group)
        else:
            most = audit_bound(upper, 1, campaign, group, hidden)
        expected += f"{question}: {fewest}, {most}\n"
    assert summary == expected, result
    return summary.count("unconfirmed")


def audit_all_needed(named, campaign):
    """Without any one of the lines that are named, whole people fit the others."""
    for dropped in named:
        audit_answers(reach_campaign(campaign.channels, [named[line] for line in named if line != dropped]), [])


def audit_contradiction(text, campaign, everybody):
    """Returns the lines that are named."""
    quoted, argument = read(r"No audience fits:\n((?:  line [^\n]*\n)+)(.*)", text)
    named = dict(read_count(row.strip(), campaign) for row in quoted.splitlines())
    if argument == "Fractions of people could, but whole people can't.\n":
        if everybody is not TOO_MANY:
            assert everybody and not any(fits(audience, named.values()) for audience in everybody), text
        audit_all_needed(named, campaign)
        audited["by cases"] += 1
        return set(named)

    heading, rows, printed = read(r"(.*?):\n(.*\n)  = (\S+)\n", argument)
    total, times = read_sum(rows, campaign, 1)
    assert number(printed) == total, text
    assert [int(line) for line in re.findall(r"line (\d+):", rows)] == list(named), text
    if heading == "For any audience, this sum would be 0 or more":
        assert total < 0 <= min(times.values()), text
    else:
        modulus = int(read(r"For whole people, this sum would be a multiple of (\d+)", heading)[0])
        assert all(count.relation == "=" for count in named.values()), text
        assert total % modulus != 0 and all(each % modulus == 0 for each in times.values()), text
        audit_all_needed(named, campaign)
        audited["by remainder"] += 1
    return set(named)


def audit_contradictions(campaign, everybody=()):
    """Returns the lines that each contradiction names.

    An argument by cases isn't printed, so checking one takes `everybody`, a list of audiences to try.
    """
    result = run(campaign)
    assert result.returncode == 1 and result.stderr == "", result
    heading, *sections = re.split(r"(?<=\n)\n", result.stdout)
    assert heading == "The counts contradict each other, so no question is answered.\n" and sections, result
    found = [audit_contradiction(section, campaign, everybody) for section in sections]
    named = set().union(*found)
    assert len(named) == sum(map(len, found)), result
    audited["several contradictions"] += len(found) > 1

    # Without the lines that are named, the rest can be answered.
    rest = [count for line, count in enumerate(campaign.counts, 2) if line not in named]
    audit_answers(reach_campaign(campaign.channels, rest), [])
    return found


# Making up campaigns


def reach_campaign(channels, counts):
    return Campaign(channels, counts, {"reached": QUESTIONS["reached"]})


def hidden_audience(rng, scale, channels):
    """Mixes three segments, each with its own chance of seeing each channel."""
    audience = dict.fromkeys(subsets(channels), 0)
    for _ in range(3):
        chances = {channel: rng.uniform(0.05, 0.7) for channel in channels}
        for seen in audience:
            share = math.prod(p if name in seen else 1 - p for name, p in chances.items())
            audience[seen] += int(share * scale + rng.random())
    return audience


def overlap(channels):
    return " and ".join(channels), set(channels).issubset


def frequency(words, n):
    relation = {"exactly": "=", "at most": "<=", "at least": ">="}[words]
    return f"{words} {n} channel{'s' * (n != 1)}", lambda seen: RELATIONS[relation](len(seen), n)


def only(name):
    return f"only {name}", lambda seen: seen == {name}


def totals_and_pairs(channels):
    return [overlap(known) for size in (1, 2) for known in combinations(channels, size)]


def exact_counts(groups, hidden):
    return [Count(phrase, group, "=", size_of(group, hidden)) for phrase, group in groups]


def random_part(rng, channels, depth):
    """Returns a phrase that can be joined to others, and the test of who is in its group."""
    kind, n = rng.random(), rng.randint(0, len(channels))
    if kind < 0.2 and depth > 0:
        phrase, group = random_phrase(rng, channels, depth - 1)
        return f"({phrase})", group
    if kind < 0.35:
        return frequency(rng.choice(["exactly", "at most", "at least"]), n)
    if kind < 0.45:
        return rng.choice([("everyone", lambda seen: True), ("reached", QUESTIONS["reached"])])
    return overlap([rng.choice(channels)])


def random_phrase(rng, channels, depth=1):
    if rng.random() < 0.15:
        only = rng.sample(channels, rng.randint(1, min(len(channels), 3)))
        return "only " + " and ".join(only), lambda seen: seen == set(only)

    joiner, combine = rng.choice([(" and ", all), (" or ", any)])
    parts = [random_part(rng, channels, depth) for _ in range(rng.randint(1, 3))]
    for at, (phrase, group) in enumerate(parts):
        if rng.random() < 0.3 and (combine is all or at == len(parts) - 1):
            parts[at] = f"{rng.choice(['not', 'no'])} {phrase}", lambda seen, group=group: not group(seen)
    return joiner.join(phrase for phrase, _ in parts), lambda seen: combine(group(seen) for _, group in parts)


def mixed_campaign(rng, channels, scale):
    """Returns a campaign with every kind of count, and an audience that fits it."""
    hidden, counts = hidden_audience(rng, scale, channels), []
    for _ in range(rng.randint(1, 14)):
        phrase, group = random_phrase(rng, channels)
        relation, side = rng.choice([("=", 0), ("<=", 1), (">=", -1)])
        people = max(size_of(group, hidden) + side * rng.randint(0, scale // 10), 0)
        counts.append(Count(phrase, group, relation, people))
    questions = {"reached": QUESTIONS["reached"], **dict(random_phrase(rng, channels) for _ in range(3))}
    return Campaign(channels, counts, questions), hidden


def fixing(rng, phrase, group, hidden):
    """Returns counts that leave a group just one size, in one of the ways to say so."""
    others = f"reached and not {phrase}", lambda seen: len(seen) > 0 and not group(seen)
    ways = [
        [(phrase, group, "=")],
        [(phrase, group, "<=")] + [(phrase, group, ">=")] * (size_of(group, hidden) > 0),
        [("reached", QUESTIONS["reached"], "="), (*others, "=")],
    ]
    return [Count(phrase, group, relation, size_of(group, hidden)) for phrase, group, relation in rng.choice(ways)]


# The audits


def audit_overlaps(seed, scale, overlaps, unconfirmed=0):
    """`overlaps` says how many overlaps of 2 channels are known, then of 3, and so on."""
    started, rng = time.monotonic(), random.Random(seed)
    hidden, known = hidden_audience(rng, scale, CHANNELS), list(combinations(CHANNELS, 1))
    for size, how_many in enumerate(overlaps, 2):
        known += rng.sample(list(combinations(CHANNELS, size)), how_many)
    counts = [Count(phrase, group, "=", size_of(group, hidden)) for phrase, group in map(overlap, known)]
    campaign = Campaign(CHANNELS, counts, QUESTIONS)
    assert audit_answers(campaign, [hidden]) == unconfirmed
    print(f"seed {seed}, {len(counts)} counts: {time.monotonic() - started:.1f}s")

    # A slip of the keyboard in one overlap has to be among the counts that are named.
    counts[-1] = counts[-1]._replace(people=counts[-1].people + sum(hidden.values()))
    (named,) = audit_contradictions(campaign)
    assert len(counts) + 1 in named


def audit_mixed(seed):
    """Returns how many bounds are unconfirmed."""
    rng = random.Random(seed)
    campaign, hidden = mixed_campaign(rng, CHANNELS[: seed % 8 + 1], rng.choice([3, 1000, 10**6, 10**20]))
    return audit_answers(campaign, [hidden])


def audit_slips(seed):
    """Adds counts that each go against one that's there, and shuffles them in."""
    rng = random.Random(seed)
    campaign, _ = mixed_campaign(rng, CHANNELS[: seed % 8 + 1], rng.choice([1000, 10**6, 10**20]))
    for count in rng.sample(campaign.counts, min(len(campaign.counts), 3)):
        if count.relation != ">=":
            campaign.counts.append(count._replace(relation=">=", people=count.people + rng.choice([1, 123_456])))
        elif count.people > 0:
            campaign.counts.append(count._replace(relation="<=", people=rng.randrange(count.people)))
        else:
            campaign.counts.append(Count("email and no email", lambda seen: False, "=", 1))
    rng.shuffle(campaign.counts)
    audit_contradictions(campaign)


def audit_halves(seed):
    """Takes counts from a few half people, and compares the report with a list of every audience."""
    rng, channels, most = random.Random(seed), CHANNELS[:3], 3
    halves = Counter(rng.sample(subsets(channels), rng.randint(3, 2 * most)))
    counts = [Count("everyone", lambda seen: True, "<=", most)]
    for phrase, group in (random_phrase(rng, channels) for _ in range(20)):
        if size_of(group, halves) % 2 == 0:
            counts.append(Count(phrase, group, rng.choice(["=", "=", "<=", ">="]), size_of(group, halves) // 2))

    # These are all the audiences under the cap, and those with one person more.
    people = (combinations_with_replacement(subsets(channels), size) for size in range(most + 2))
    everybody = [Counter(audience) for of_a_size in people for audience in of_a_size]
    campaign = Campaign(channels, counts, QUESTIONS)
    if fitting := [audience for audience in everybody if fits(audience, counts)]:
        audited["unconfirmed"] += audit_answers(campaign, fitting)
    else:
        audit_contradictions(campaign, everybody)


def audit_odd_total():
    """Each person is counted an even number of times, and yet the counts add up to an odd number."""
    counts = [
        Count(f"{name} and no social", lambda seen, name=name: name in seen and "social" not in seen, "=", 10**6)
        for name in CHANNELS[:3]
    ]
    counts += [
        Count("exactly 1 channel and no social", lambda seen: len(seen) == 1 and "social" not in seen, "=", 10**6 + 1),
        Count("only email and webinar and search", lambda seen: seen == set(CHANNELS[:3]), "=", 0),
    ]
    assert audit_contradictions(Campaign(CHANNELS[:4], counts, QUESTIONS)) == [{2, 3, 4, 5, 6}]


def audit_remainders(seed):
    """Those who aren't counted saw a multiple of 2 or 3 channels, so no total can be off by one."""
    rng = random.Random(seed)
    channels, prime = CHANNELS[: rng.randint(4, 7)], rng.choice([2, 2, 3])
    most, scale = rng.randint(4, len(channels)), rng.choice([3, 1000, 10**20])
    sizes = [n for n in range(1, most + 1) if n % prime == 0 or rng.random() < 0.7]
    hidden = {seen: rng.randint(0, scale) for seen in subsets(channels) if len(seen) in sizes}

    totals = [overlap([name]) for name in channels]
    counts = [Count(phrase, group, "=", size_of(group, hidden)) for phrase, group in totals]
    fixed = [frequency("exactly", n) for n in range(1, most + 1) if n % prime != 0]
    fixed += [frequency("at least", most + 1)] if most < len(channels) else []
    for phrase, group in fixed:
        counts += fixing(rng, phrase, group, hidden)
    audit_answers(reach_campaign(channels, counts), [hidden])

    counts[0] = counts[0]._replace(people=counts[0].people + 1)
    (named,) = audit_contradictions(reach_campaign(channels, counts), TOO_MANY)
    assert 2 in named, (seed, named)


if __name__ == "__main__":
    for seed, scale in enumerate([30, 1000, 10**6, 10**9]):
        audit_overlaps(seed, scale, [6])
        audit_overlaps(seed, scale, [20, 6])
        audit_overlaps(seed, scale, [28])
    audit_overlaps(24, 5, [28], unconfirmed=1)
    audit_overlaps(11, 10**6, [28, 8], unconfirmed=1)
    audit_overlaps(4, 10**30, [28])
    audit_overlaps(5, 10**6, [28, 56, 70, 56, 28, 8, 1])

    unconfirmed = [seed for seed in range(400) if audit_mixed(seed) > 0]
    assert unconfirmed == [], unconfirmed

    for seed in range(200):
        audit_slips(seed)
        audit_halves(seed)
    audit_odd_total()
    for seed in range(60):
        audit_remainders(seed)

    kinds = "= <= >= and or not no only everyone reached least most exactly".split()
    kinds += ["rounded up", "rounded down", "no upper bound", "unconfirmed"]
    for kind in kinds + ["by cases", "by remainder", "several contradictions"]:
        assert audited[kind] > 0, kind
