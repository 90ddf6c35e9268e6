"""The Python side of legacy.stet."""
from old_attribution import attribute


def split_sale(records, purchased_micros, value):
    visits = [(record.micros, record.campaign) for record in records]
    return attribute(visits, purchased_micros, value)
