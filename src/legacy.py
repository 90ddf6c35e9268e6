"""The Python side of legacy.stet."""
from old_attribution import attribute


def split_sale(records, purchased, value):
    visits = [(record.time, record.campaign) for record in records]
    return attribute(visits, purchased, value)
