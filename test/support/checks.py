"""Checks a report's bounds and contradictions, as a reader would."""
import math
import re

from .campaigns import fits, reach_campaign, size_of
from .program import run
from .reports import audited, cut_answers, cut_bounds, cut_contradictions, number, read, read_bound
from .reports import read_count, read_person, read_sum, written

# This stands for a list of every audience, where there are too many to list.
TOO_MANY = object()


def audit_bound(text, sign, campaign, group, hidden):
    """Returns the bound as the summary should show it."""
    side, direction = ("most", "down") if sign == 1 else ("least", "up")
    bound, argument, witness, example = read_bound(text, sign, campaign)
    printed = written(bound)
    terms = read(r"by this sum:\n(.*\n)  = .*", argument)[0] if argument.startswith("by") else ""
    total, times = read_sum(terms, campaign, sign)
    assert all(sign * times[seen] >= sign * group(seen) for seen in times), text
    assert sign * bound == math.floor(sign * total), text
    assert all(sign * size_of(group, audience) <= sign * bound for audience in hidden), text

    rounding = "" if total == bound else f", which rounds {direction} to {printed}"
    by_sum = f"by this sum:\n{terms}  = {written(total)}{rounding}"
    assert argument == (by_sum if terms else "whatever the counts (the empty sum)."), text
    audited[f"rounded {direction}"] += total != bound

    size = size_of(group, example)
    if size == bound:
        assert witness == "Attainable, as in this audience", text
        return f"at {side} {printed}"
    assert witness == f"Unconfirmed. The nearest audience that was found has {written(size)}", text
    return f"at {side} {printed} (unconfirmed)"


def audit_no_bound(text, campaign, group):
    (phrase,) = read(r'No upper bound, since no count limits "(.*)"\.\n', text)
    seen = read_person(phrase, campaign)
    assert group(seen), text
    assert all(count.relation == ">=" for count in campaign.counts if count.group(seen)), text
    audited["no upper bound"] += 1
    return "with no upper bound"


def audit_answers(campaign, hidden):
    """`hidden` lists some audiences that fit. Returns how many bounds are unconfirmed."""
    result = run(campaign)
    assert result.returncode == 0 and result.stderr == "", result
    summary, sections = cut_answers(result.stdout)
    assert list(sections) == list(campaign.questions), result
    expected = ""
    for question, group in campaign.questions.items():
        lower, upper = cut_bounds(sections[question])
        fewest = audit_bound(lower, -1, campaign, group, hidden)
        if upper.startswith("No"):
            most = audit_no_bound(upper, campaign, group)
        else:
            most = audit_bound(upper, 1, campaign, group, hidden)
        expected += f"{question}: {fewest}, {most}\n"
    assert summary == expected, result
    return summary.count("unconfirmed")


def audit_all_needed(named, campaign):
    """Without any one of the lines that are named, whole people fit the others."""
    for dropped in named:
        audit_answers(reach_campaign(campaign.channels, [named[line] for line in named if line != dropped]), [])


def audit_contradiction(text, campaign, everybody):
    """Returns the lines that are named."""
    quoted, argument = read(r"No audience fits:\n((?:  line [^\n]*\n)+)(.*)", text)
    named = dict(read_count(row.strip(), campaign) for row in quoted.splitlines())
    if argument == "Fractions of people could, but whole people can't.\n":
        if everybody is not TOO_MANY:
            assert everybody and not any(fits(audience, named.values()) for audience in everybody), text
        audit_all_needed(named, campaign)
        audited["by cases"] += 1
        return set(named)

    heading, rows, printed = read(r"(.*?):\n(.*\n)  = (\S+)\n", argument)
    total, times = read_sum(rows, campaign, 1)
    assert number(printed) == total, text
    assert [int(line) for line in re.findall(r"line (\d+):", rows)] == list(named), text
    if heading == "For any audience, this sum would be 0 or more":
        assert total < 0 <= min(times.values()), text
    else:
        modulus = int(read(r"For whole people, this sum would be a multiple of (\d+)", heading)[0])
        assert all(count.relation == "=" for count in named.values()), text
        assert total % modulus != 0 and all(each % modulus == 0 for each in times.values()), text
        audit_all_needed(named, campaign)
        audited["by remainder"] += 1
    return set(named)


def audit_contradictions(campaign, everybody=()):
    """Returns the lines that each contradiction names.

    An argument by cases isn't printed, so checking one takes `everybody`, a list of audiences to try.
    """
    result = run(campaign)
    assert result.returncode == 1 and result.stderr == "", result
    found = [audit_contradiction(section, campaign, everybody) for section in cut_contradictions(result.stdout)]
    named = set().union(*found)
    assert len(named) == sum(map(len, found)), result
    audited["several contradictions"] += len(found) > 1

    # Without the lines that are named, the rest can be answered.
    rest = [count for line, count in enumerate(campaign.counts, 2) if line not in named]
    audit_answers(reach_campaign(campaign.channels, rest), [])
    return found
