"""What a campaign is, and ways to make one up.

The scripts have their own idea of what each phrase means, and take none of it from the program. A
person is the set of channels that they saw, and a group is a test of whether a person is in it.
"""
import math
import operator
from collections import namedtuple
from itertools import combinations

CHANNELS = "email webinar search social video radio print events".split()
RELATIONS = {"=": operator.eq, "<=": operator.le, ">=": operator.ge}
QUESTIONS = {
    "reached": lambda seen: len(seen) > 0,
    "webinar and no email": lambda seen: "webinar" in seen and "email" not in seen,
    "at least 3 channels": lambda seen: len(seen) >= 3,
    "only search": lambda seen: seen == {"search"},
}

Count = namedtuple("Count", "phrase group relation people")
Campaign = namedtuple("Campaign", "channels counts questions")


def subsets(channels):
    return [frozenset(seen) for size in range(len(channels) + 1) for seen in combinations(channels, size)]


def size_of(group, audience):
    return sum(people for seen, people in audience.items() if group(seen))


def fits(audience, counts):
    return all(RELATIONS[count.relation](size_of(count.group, audience), count.people) for count in counts)


def text_of(campaign, extra_lines=()):
    lines = ["channels: " + ", ".join(campaign.channels)]
    lines += [f"{count.phrase} {count.relation} {count.people}" for count in campaign.counts]
    lines += ["? " + question for question in campaign.questions]
    return "\n".join([*lines, *extra_lines])


# Making up campaigns


def reach_campaign(channels, counts):
    return Campaign(channels, counts, {"reached": QUESTIONS["reached"]})


def hidden_audience(rng, scale, channels):
    """Mixes three segments, each with its own chance of seeing each channel."""
    audience = dict.fromkeys(subsets(channels), 0)
    for _ in range(3):
        chances = {channel: rng.uniform(0.05, 0.7) for channel in channels}
        for seen in audience:
            share = math.prod(p if name in seen else 1 - p for name, p in chances.items())
            audience[seen] += int(share * scale + rng.random())
    return audience


def overlap(channels):
    return " and ".join(channels), set(channels).issubset


def frequency(words, n):
    relation = {"exactly": "=", "at most": "<=", "at least": ">="}[words]
    return f"{words} {n} channel{'s' * (n != 1)}", lambda seen: RELATIONS[relation](len(seen), n)


def only(name):
    return f"only {name}", lambda seen: seen == {name}


def totals_and_pairs(channels):
    return [overlap(known) for size in (1, 2) for known in combinations(channels, size)]


def exact_counts(groups, hidden):
    return [Count(phrase, group, "=", size_of(group, hidden)) for phrase, group in groups]


def random_part(rng, channels, depth):
    """Returns a phrase that can be joined to others, and the test of who is in its group."""
    kind, n = rng.random(), rng.randint(0, len(channels))
    if kind < 0.2 and depth > 0:
        phrase, group = random_phrase(rng, channels, depth - 1)
        return f"({phrase})", group
    if kind < 0.35:
        return frequency(rng.choice(["exactly", "at most", "at least"]), n)
    if kind < 0.45:
        return rng.choice([("everyone", lambda seen: True), ("reached", QUESTIONS["reached"])])
    return overlap([rng.choice(channels)])


def random_phrase(rng, channels, depth=1):
    if rng.random() < 0.15:
        only = rng.sample(channels, rng.randint(1, min(len(channels), 3)))
        return "only " + " and ".join(only), lambda seen: seen == set(only)

    joiner, combine = rng.choice([(" and ", all), (" or ", any)])
    parts = [random_part(rng, channels, depth) for _ in range(rng.randint(1, 3))]
    for at, (phrase, group) in enumerate(parts):
        if rng.random() < 0.3 and (combine is all or at == len(parts) - 1):
            parts[at] = f"{rng.choice(['not', 'no'])} {phrase}", lambda seen, group=group: not group(seen)
    return joiner.join(phrase for phrase, _ in parts), lambda seen: combine(group(seen) for _, group in parts)


def mixed_campaign(rng, channels, scale):
    """Returns a campaign with every kind of count, and an audience that fits it."""
    hidden, counts = hidden_audience(rng, scale, channels), []
    for _ in range(rng.randint(1, 14)):
        phrase, group = random_phrase(rng, channels)
        relation, side = rng.choice([("=", 0), ("<=", 1), (">=", -1)])
        people = max(size_of(group, hidden) + side * rng.randint(0, scale // 10), 0)
        counts.append(Count(phrase, group, relation, people))
    questions = {"reached": QUESTIONS["reached"], **dict(random_phrase(rng, channels) for _ in range(3))}
    return Campaign(channels, counts, questions), hidden
