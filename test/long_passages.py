#!/usr/bin/env python3
"""Orders manuals that are slow to search for similar passages, on the built program."""
from jobs import add_agency, draw_text, numbered, place_order, revise, weights, write_manual
from service import with_server


def draft(count, length, cum_weights):
    """The passages have most of their words in common, though no two are similar."""
    return numbered(draw_text(length, cum_weights) for _ in range(count))


def order_each_kind(agency):
    # A table's numbers are all about as common. Simplified Technical English has some 900 words.
    numbers, plain_prose = range(1, 101), weights[:900]
    for cum_weights in [numbers, plain_prose, weights]:
        for length in [60, 300, 700]:
            manual = write_manual(draft(2_000, length, cum_weights))
            assert place_order(manual, "fr", agency)["total"] == 2_000 * length


def rewrite_and_reprice(agency):
    """Rewrites one of two identical manuals, so that the other loses all of its discounts."""
    passages = draft(2_000, 700, weights)
    manuals = [write_manual(passages), write_manual(passages)]
    for manual in manuals:
        place_order(manual, "fr", agency)
    issued = revise(manuals[0], 1, draft(2_000, 700, weights))
    assert [each["amount"] for each in issued] == [0, 2_000 * 700]


def run_jobs():
    agency = add_agency("Lingua", ["fr"], new=1, similar=0, repeat=0)
    rewrite_and_reprice(agency)
    order_each_kind(agency)


with_server(run_jobs)
