#!/usr/bin/env python3
"""Checks that --next is answered in ten seconds, on eight channels with all their pairs."""
import random
import sys

sys.dont_write_bytecode = True
from support.campaigns import CHANNELS, Campaign, exact_counts, frequency, hidden_audience, only
from support.campaigns import random_phrase, text_of, totals_and_pairs
from support.program import run_quickly, saved_input

SUMMARIES = {
    "whole_market.txt": """\
reached: at least 81,708, at most 81,708
  now 0 wide
webinar and print and search: at least 0, at most 4,756
  now 4,756 wide
  no study is sure to narrow it
at least 7 channels: at least 0, at most 0
  now 0 wide
(not (events and radio and social)) and (events and no email): at least 21,741, at most 29,329
  now 7,588 wide
  no study is sure to narrow it
""",
    "many_limits.txt": """\
reached: at least 207, with no upper bound
  now unlimited
  after display: at most 167 wide
search or events: at least 90, at most 222
  now 132 wide
  after events: at most 90 wide
  after search: at most 97 wide
  after search and events: at most 104 wide
video and display and podcast: at least 0, at most 24
  now 24 wide
  no study is sure to narrow it
video or podcast or events: at least 175, at most 244
  now 69 wide
  after events: at most 33 wide
""",
    "twelve_people.txt": """\
reached: at least 12, at most 12
  now 0 wide
events or video or podcast: at least 9, at most 9
  now 0 wide
exactly 6 channels: at least 0, at most 0
  now 0 wide
exactly 4 channels: at least 1, at most 1
  now 0 wide
""",
}


def loosened(rng, count, share):
    """Returns the count as it is, or else as a limit or a range."""
    if rng.random() >= share:
        return [count]
    low = count._replace(relation=">=", people=count.people - rng.randint(0, count.people // 10))
    high = count._replace(relation="<=", people=count.people + rng.randint(0, count.people // 10))
    return rng.choice([[low], [high], [low, high]])


def drawn_campaign(seed):
    """A market makes many audiences equally large, and a few people leave most combinations empty.

    Either gives the solver many ties.
    """
    rng = random.Random(seed)
    hidden = hidden_audience(rng, [4, 100, 30_000][seed % 3], CHANNELS)
    hidden[frozenset()] = 0
    groups = totals_and_pairs(CHANNELS) + [frequency("at least", n) for n in rng.sample(range(5), 2)]
    groups += [random_phrase(rng, CHANNELS) for _ in range(3)] + rng.choice([[], [*map(only, CHANNELS)]])
    share = rng.choice([0, 0.1, 0.4, 1])
    counts = [each for count in exact_counts(groups, hidden) for each in loosened(rng, count, share)]
    return Campaign(CHANNELS, counts, dict(random_phrase(rng, CHANNELS) for _ in range(3)))


if __name__ == "__main__":
    for name, summary in SUMMARIES.items():
        result = run_quickly(saved_input(name), ["--next", "--brief"])
        assert (result.returncode, result.stdout) == (0, summary), result

    for seed in range(30):
        result = run_quickly(text_of(drawn_campaign(seed)), ["--next"])
        assert result.returncode == 0, (seed, result)
