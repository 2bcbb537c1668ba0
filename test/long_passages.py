#!/usr/bin/env python3
"""Orders manuals that are slow to search for similar passages, on the built program."""
from service import ADMIN, call, rng, vocabulary, weights, with_server


def draft(count, length, cum_weights):
    """The passages have most of their words in common, though no two are similar."""
    words = vocabulary[: len(cum_weights)]
    texts = [" ".join(rng.choices(words, cum_weights=cum_weights, k=length)) for _ in range(count)]
    return [{"key": f"p{n}", "text": text} for n, text in enumerate(texts)]


def order(passages):
    manual = call(ADMIN, "POST", "/manuals", {"title": "Lathe", "passages": passages})["id"]
    return call(ADMIN, "POST", "/orders", {"manual_id": manual, "language": "fr", "agency_id": 1})


def order_each_kind():
    # A table's numbers are all about as common. Simplified Technical English has some 900 words.
    numbers, plain_prose = range(1, 101), weights[:900]
    for cum_weights in [numbers, plain_prose, weights]:
        for length in [60, 300, 700]:
            assert order(draft(2_000, length, cum_weights))["total"] == 2_000 * length


def rewrite_and_reprice():
    """Rewrites one of two identical manuals, so that the other loses all of its discounts."""
    passages = draft(2_000, 700, weights)
    first, _ = order(passages), order(passages)
    body = {"based_on": 1, "passages": draft(2_000, 700, weights)}
    issued = call(ADMIN, "PUT", f"/manuals/{first['manual_id']}/passages", body)["change_orders"]
    assert [each["amount"] for each in issued] == [0, 2_000 * 700]


def run_jobs():
    call(ADMIN, "POST", "/agencies", {"name": "Lingua"})
    call(ADMIN, "PUT", "/agencies/1/rates/fr", {"new": 1, "similar": 0, "repeat": 0})
    rewrite_and_reprice()
    order_each_kind()


with_server(run_jobs)
