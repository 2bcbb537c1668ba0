#!/usr/bin/env python3
"""Orders manuals that are slow to search for similar passages, on the built program."""
from service import ADMIN, call, rng, stay_healthy_during, vocabulary, weights, with_server


def order_passages(count, length, cum_weights):
    """Orders passages that have most of their words in common, though no two are similar."""
    words = vocabulary[: len(cum_weights)]
    texts = [" ".join(rng.choices(words, cum_weights=cum_weights, k=length)) for _ in range(count)]
    passages = [{"key": f"p{n}", "text": text} for n, text in enumerate(texts)]
    manual = call(ADMIN, "POST", "/manuals", {"title": "Lathe", "passages": passages})["id"]
    call(ADMIN, "PUT", "/agencies/1/rates/fr", {"new": 1, "similar": 0, "repeat": 0})
    order = call(ADMIN, "POST", "/orders", {"manual_id": manual, "language": "fr", "agency_id": 1})
    assert order["total"] == count * length


def order_long_passages():
    call(ADMIN, "POST", "/agencies", {"name": "Lingua"})

    # A table's numbers are all about as common. Simplified Technical English has some 900 words.
    numbers, plain_prose = range(1, 101), weights[:900]
    for cum_weights in [numbers, plain_prose, weights]:
        for length in [60, 300, 700]:
            order_passages(2_000, length, cum_weights)


with_server(lambda: stay_healthy_during(order_long_passages))
