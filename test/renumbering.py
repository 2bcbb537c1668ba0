#!/usr/bin/env python3
"""Renumbers a manual of the largest size, and delivers it ahead of an edit, on the built program."""
import http.client
import json
import os
import time

from service import ADMIN, add_account, call, rng, vocabulary, weights, with_server

PASSAGES = 10_000
texts = [" ".join(rng.choices(vocabulary, cum_weights=weights, k=rng.randint(1, 30))) for _ in range(PASSAGES)]


def numbered(prefix):
    return [{"key": f"{prefix}{n}", "text": text} for n, text in enumerate(texts)]


def order_from(agency, full_rate, passages):
    agency_id = call(ADMIN, "POST", "/agencies", {"name": agency})["id"]
    call(ADMIN, "PUT", f"/agencies/{agency_id}/rates/de", {"new": full_rate, "similar": 0.1, "repeat": 0.02})
    manual = call(ADMIN, "POST", "/manuals", {"title": "Press", "passages": passages})["id"]
    return call(ADMIN, "POST", "/orders", {"manual_id": manual, "language": "de", "agency_id": agency_id})


def send_batch(token, items):
    """Returns the connection, without waiting for the reply."""
    connection = http.client.HTTPConnection("127.0.0.1", int(os.environ["PORT"]), timeout=300)
    headers = {"authorization": f"Bearer {token}", "content-type": "application/json"}
    connection.request("POST", "/orders/1/deliveries", json.dumps({"translations": items}), headers)
    return connection


def run_job():
    orders = [order_from("Lingua", 0.2, numbered("a")), order_from("Verba", 0.5, numbered("x")[1_000:])]
    writer, agency = add_account(role="writer"), add_account(role="agency", agency_id=1)
    call(writer, "PUT", "/manuals/1/passages", {"based_on": 1, "passages": numbered("b")[::-1]})
    assert call(ADMIN, "GET", "/orders")["items"] == orders

    # These are large enough to queue behind each other, on several cores, while the edit is sent.
    added = [item for item in call(agency, "GET", "/change-orders/1")["items"] if item["action"] == "added"]
    items = [{"line_id": item["line_id"], "text": item["source"].upper()} for item in added]
    sent = [send_batch(agency, items[n::10]) for n in range(10)]
    time.sleep(0.5)
    call(writer, "PUT", "/manuals/1/passages", {"based_on": 2, "passages": numbered("b")[:1]})
    assert all(each.getresponse().status == 201 for each in sent)
    assert {item["action"] for item in call(agency, "GET", "/change-orders/2")["items"]} == {"kept"}


with_server(run_job)
