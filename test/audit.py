#!/usr/bin/env python3
"""Runs the built program, $PROGRAM, on eight channels, and checks its report as a reader would.

Each campaign's counts are taken from a hidden audience. The audit uses only the printed text, and
its own idea of what each phrase means.
"""
import math
import os
import random
import re
import subprocess
import time
from fractions import Fraction
from itertools import combinations

CHANNELS = "email webinar search social video radio print events".split()
COMBINATIONS = [frozenset(seen) for size in range(9) for seen in combinations(CHANNELS, size)]
QUESTIONS = {
    "reached": lambda seen: len(seen) > 0,
    "webinar and no email": lambda seen: "webinar" in seen and "email" not in seen,
    "at least 3 channels": lambda seen: len(seen) >= 3,
    "only search": lambda seen: seen == {"search"},
}


def overlap(phrase):
    channels = set(phrase.split(" and "))
    return lambda seen: channels <= seen


def size_of(group, audience):
    return sum(people for seen, people in audience.items() if group(seen))


def number(text):
    return Fraction(text.replace(",", ""))


def hidden_audience(rng, scale):
    """Mixes three segments, each with its own chance of seeing each channel."""
    audience = dict.fromkeys(COMBINATIONS, 0)
    for _ in range(3):
        chances = {channel: rng.uniform(0.05, 0.7) for channel in CHANNELS}
        for seen in COMBINATIONS:
            share = math.prod(p if name in seen else 1 - p for name, p in chances.items())
            audience[seen] += int(share * scale + rng.random())
    return audience


def run(counts):
    lines = ["channels: " + ", ".join(CHANNELS)]
    lines += [f"{phrase} = {people}" for phrase, people in counts.items()]
    lines += ["? " + question for question in QUESTIONS]
    return subprocess.run([os.environ["PROGRAM"]], input="\n".join(lines), text=True, capture_output=True)


def read_sum(text, counts):
    """Returns a printed sum's total, and how many times it counts each combination."""
    total, times = 0, dict.fromkeys(COMBINATIONS, 0)
    for weight, people, line, phrase in re.findall(r"(\S+) x +(\S+)  line (\d+): (.*) =", text):
        assert list(counts.items())[int(line) - 2] == (phrase, number(people))
        total += number(weight) * number(people)
        for seen in filter(overlap(phrase), COMBINATIONS):
            times[seen] += number(weight)
    printed = re.search(r"^  = (\S+?)(,? |$)", text, re.M)
    assert total == (number(printed[1]) if printed else 0)
    return total, times


def audit_bound(text, counts, group, hidden):
    """Returns the bound as the summary should show it."""
    side, printed = re.match(r"At (least|most) (\S+),", text).groups()
    sign, bound = (1 if side == "most" else -1), number(printed)
    total, times = read_sum(text, counts)
    assert all(sign * times[seen] >= sign * group(seen) for seen in COMBINATIONS)
    assert sign * bound == math.floor(sign * total)
    assert sign * size_of(group, hidden) <= sign * bound

    rows = re.findall(r"^ +([\d,]+)  only (.*)", text, re.M)
    example = {frozenset(phrase.split(" and ")): number(people) for people, phrase in rows}
    assert all(size_of(overlap(phrase), example) == people for phrase, people in counts.items())
    is_attained = size_of(group, example) == bound
    assert ("Attainable" in text) == is_attained
    return printed if is_attained else printed + " (unconfirmed)"


def audit(seed, scale, overlaps, unconfirmed=0):
    """`overlaps` says how many overlaps of 2 channels are known, then of 3, and so on."""
    started, rng = time.monotonic(), random.Random(seed)
    hidden, phrases = hidden_audience(rng, scale), list(CHANNELS)
    for size, known in enumerate(overlaps, 2):
        phrases += [" and ".join(each) for each in rng.sample(list(combinations(CHANNELS, size)), known)]
    counts = {phrase: size_of(overlap(phrase), hidden) for phrase in phrases}

    result = run(counts)
    assert result.returncode == 0, result
    summary, *sections = re.split(r"\n== .* ==\n", result.stdout)
    expected = ""
    for (question, group), section in zip(QUESTIONS.items(), sections, strict=True):
        fewest, most = (audit_bound(text, counts, group, hidden) for text in section.split("\n\n"))
        expected += f"{question}: at least {fewest}, at most {most}\n"
    assert summary == expected
    print(f"seed {seed}, {len(counts)} counts: {time.monotonic() - started:.1f}s")
    assert summary.count("unconfirmed") == unconfirmed, summary

    # A slip of the keyboard in one overlap has to be among the counts that are named.
    counts[phrases[-1]] += sum(hidden.values())
    result = run(counts)
    assert result.returncode == 1 and "At least" not in result.stdout, result
    _, contradiction = result.stdout.split("\n\n")
    total, times = read_sum(contradiction, counts)
    assert total < 0 <= min(times.values()) and f": {phrases[-1]} = " in contradiction


if __name__ == "__main__":
    for seed, scale in enumerate([30, 1000, 10**6, 10**9]):
        audit(seed, scale, [6])
        audit(seed, scale, [20, 6])
        audit(seed, scale, [28])
    audit(24, 5, [28], unconfirmed=1)
    audit(11, 10**6, [28, 8], unconfirmed=1)
    audit(4, 10**30, [28])
    audit(5, 10**6, [28, 56, 70, 56, 28, 8, 1])
