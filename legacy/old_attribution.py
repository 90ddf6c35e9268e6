"""The marketing team's older routine.

Its faults are kept on purpose, since the command measures what they cost. Don't mend them here.
"""
from collections import defaultdict
from decimal import ROUND_HALF_UP, Decimal

CENT = Decimal("0.01")


def to_cents(amount):
    return amount.quantize(CENT, ROUND_HALF_UP)


def attribute(visits, purchased, value):
    """Gives 40% of a sale to the first visit, 40% to the last, and 20% to those between.

    `visits` has a (time, campaign) pair for each page load. Returns each campaign's credit.
    """
    path = [campaign for time, campaign in sorted(visits) if time <= purchased]
    if not path:
        return {}
    if len(path) == 1:
        return {path[0]: value}

    credits = defaultdict(Decimal)
    credits[path[0]] += to_cents(value * Decimal("0.4"))
    credits[path[-1]] += to_cents(value * Decimal("0.4"))
    middle = path[1:-1]
    for campaign in middle:
        credits[campaign] += to_cents(value * Decimal("0.2") / len(middle))
    return dict(credits)
