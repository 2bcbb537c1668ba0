#!/usr/bin/env python3
"""Takes back a translation that fills manuals of the largest size, on the built program.

MANUALS, PASSAGES and CHARS (the translation's) change its size, for timing by hand.
"""
import os

from jobs import accept_all, add_account, add_agency, blockers, numbered, place_order, write_manual
from service import ADMIN, call, with_server

MANUALS = int(os.environ.get("MANUALS", 2))
PASSAGES = int(os.environ.get("PASSAGES", 10_000))
CHARS = int(os.environ.get("CHARS", 10))


def order_warnings(agency, count):
    return place_order(write_manual(numbered(["Warning!"] * count)), "de", agency, reuse=True)


def all_but_first(reason):
    return [{"key": f"p{n}", "reason": reason} for n in range(1, PASSAGES)]


def run_job():
    agency = add_agency("Lingua", ["de"], new=3, similar=2, repeat=1)
    reviewer = add_account(role="reviewer", languages=["de"])

    # The first is accepted at the top of a manual, and the second for all the rest.
    order_warnings(agency, 2)
    batch = [{"line_id": 1, "text": "Achtung!"}, {"line_id": 2, "text": "\U0001F6A8" * CHARS}]
    call(agency.token, "POST", "/orders/1/deliveries", {"translations": batch})
    assert [each["id"] for each in accept_all(reviewer)] == [1, 2]

    orders = [order_warnings(agency, PASSAGES) for _ in range(MANUALS)]
    assert all(order["saved"] == PASSAGES for order in orders)
    call(reviewer, "POST", "/translations/2/take-back", {"comment": "\U0001F44E" * 2_000})

    for order in orders:
        shown = call(ADMIN, "GET", f"/orders/{order['id']}")
        assert (shown["total"], shown["saved"]) == (PASSAGES - 1, 1)
        assert blockers(order["manual_id"], "de") == all_but_first("awaiting_delivery")

    # The same text is accepted again, but now each copy of it needs a review.
    call(agency.token, "POST", "/orders/1/deliveries", {"translations": batch[1:]})
    assert len(accept_all(reviewer)) == 1
    later = order_warnings(agency, PASSAGES)
    assert blockers(later["manual_id"], "de") == all_but_first("awaiting_review")


with_server(run_job)
