"""Reads the parts of a report, from its printed text alone."""
import re
from collections import Counter, namedtuple
from fractions import Fraction

from .campaigns import fits, subsets

# How often each kind of thing has been audited, to show that the campaigns reach them all.
audited = Counter()

# `argument` has a bound's sum, and `witness` is the line above its example.
Bound = namedtuple("Bound", "people argument witness example")


def read(pattern, text):
    """The pattern has to match all of the text, so that nothing is printed without being audited."""
    match = re.fullmatch(pattern, text, re.S)
    assert match, (pattern, text)
    return match.groups()


def cut_answers(report):
    """Returns a report's summary, and the evidence for each question by its phrase."""
    summary, *rest = re.split(r"\n== (.*) ==\n", report)
    sections = dict(zip(rest[::2], rest[1::2]))
    assert list(sections) == rest[::2], report
    return summary, sections


def cut_bounds(section):
    """Returns the evidence for a question's lower bound, and for its upper one."""
    return read(r"(.*?\n)\n(.*)", section)


def cut_contradictions(report):
    heading, *sections = re.split(r"(?<=\n)\n", report)
    assert heading == "The counts contradict each other, so no question is answered.\n" and sections, report
    return sections


def written(value):
    return f"{value.numerator:,}" + (f"/{value.denominator:,}" if value.denominator > 1 else "")


def number(text):
    value = Fraction(text.replace(",", ""))
    assert text.removeprefix("+") == written(value), text
    return value


def read_count(text, campaign):
    """Returns the line of a quoted count, and the count that's really on that line."""
    line, statement = read(r"line (\d+): (.*)", text)
    assert int(line) >= 2, text
    count = campaign.counts[int(line) - 2]
    assert statement == f"{count.phrase} {count.relation} {count.people:,}", text
    return int(line), count


def read_person(phrase, campaign):
    seen = frozenset() if phrase == "not reached" else frozenset(read("only (.*)", phrase)[0].split(" and "))
    assert seen <= set(campaign.channels), phrase
    return seen


def read_sum(rows, campaign, sign):
    """Returns a printed sum's total, and how many times it counts each person.

    The sum is used as an upper limit if `sign` is 1, and as a lower one if it's -1.
    """
    total, times = Fraction(0), dict.fromkeys(subsets(campaign.channels), 0)
    for row in rows.splitlines():
        weight, people, quoted = read(r" +([+-]\S+) x +(\S+)  (line .*)", row)
        weight, (_, count) = number(weight), read_count(quoted, campaign)
        assert number(people) == count.people, row
        assert count.relation in ("=", "<=" if sign * weight > 0 else ">="), row
        total += weight * count.people
        for seen in filter(count.group, times):
            times[seen] += weight
        audited.update(word for word in re.findall(r"\w+", count.phrase) + [count.relation])
    return total, times


def read_example(rows, campaign):
    """Returns a printed audience, which has to be of whole people and fit every count."""
    example = {}
    for row in [] if rows == "  nobody at all\n" else rows.splitlines():
        people, phrase = read(r" +([\d,]+)  (.*)", row)
        seen = read_person(phrase, campaign)
        assert seen not in example, rows
        example[seen] = number(people)
    assert fits(example, campaign.counts), rows
    return example


def read_bound(text, sign, campaign):
    """Reads the evidence for an upper bound if `sign` is 1, and for a lower one if it's -1."""
    side = "most" if sign == 1 else "least"
    people, argument, witness, rows = read(rf"At {side} ([\d,]+), (.*?)\n(\w[^\n]*):\n(.+)", text)
    return Bound(number(people), argument, witness, read_example(rows, campaign))
