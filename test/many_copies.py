#!/usr/bin/env python3
"""Takes back a translation that fills manuals of the largest size, on the built program.

MANUALS, PASSAGES and CHARS (the translation's) change its size, for timing by hand.
"""
import os

from service import ADMIN, add_account, call, with_server

MANUALS = int(os.environ.get("MANUALS", 2))
PASSAGES = int(os.environ.get("PASSAGES", 10_000))
CHARS = int(os.environ.get("CHARS", 10))


def order_warnings(count):
    passages = [{"key": f"p{n}", "text": "Warning!"} for n in range(count)]
    manual = call(ADMIN, "POST", "/manuals", {"title": "Saw", "passages": passages})["id"]
    wanted = {"manual_id": manual, "language": "de", "agency_id": 1, "reuse": True}
    return call(ADMIN, "POST", "/orders", wanted)


def run_job():
    call(ADMIN, "POST", "/agencies", {"name": "Lingua"})
    call(ADMIN, "PUT", "/agencies/1/rates/de", {"new": 3, "similar": 2, "repeat": 1})
    agency = add_account(role="agency", agency_id=1)
    reviewer = add_account(role="reviewer", languages=["de"])

    # The first is accepted at the top of a manual, and the second for all the rest.
    order_warnings(2)
    batch = [{"line_id": 1, "text": "Achtung!"}, {"line_id": 2, "text": "\U0001F6A8" * CHARS}]
    call(agency, "POST", "/orders/1/deliveries", {"translations": batch})
    for translation in [1, 2]:
        call(reviewer, "POST", f"/translations/{translation}/review", {"verdict": "accepted"})

    orders = [order_warnings(PASSAGES) for _ in range(MANUALS)]
    assert all(order["saved"] == PASSAGES for order in orders)
    call(reviewer, "POST", "/translations/2/take-back", {"comment": "\U0001F44E" * 2_000})

    for order in orders:
        shown = call(ADMIN, "GET", f"/orders/{order['id']}")
        assert (shown["total"], shown["saved"]) == (PASSAGES - 1, 1)
        blockers = call(ADMIN, "GET", f"/manuals/{order['manual_id']}/readiness/de")["blockers"]
        assert blockers == [{"key": f"p{n}", "reason": "awaiting_delivery"} for n in range(1, PASSAGES)]

    # The same text is accepted again, but now each copy of it needs a review.
    call(agency, "POST", "/orders/1/deliveries", {"translations": batch[1:]})
    [again] = call(reviewer, "GET", "/translations/pending")["items"]
    call(reviewer, "POST", f"/translations/{again['id']}/review", {"verdict": "accepted"})
    blockers = call(ADMIN, "GET", f"/manuals/{order_warnings(PASSAGES)['manual_id']}/readiness/de")["blockers"]
    assert blockers == [{"key": f"p{n}", "reason": "awaiting_review"} for n in range(1, PASSAGES)]


with_server(run_job)
