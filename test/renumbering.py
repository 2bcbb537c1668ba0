#!/usr/bin/env python3
"""Renumbers a manual of the largest size, and delivers it ahead of an edit, on the built program."""
import http.client
import json
import os
import time

from jobs import add_account, add_agency, draw_text, numbered, place_order, revise, rng, write_manual
from service import ADMIN, call, with_server

PASSAGES = 10_000
texts = [draw_text(rng.randint(1, 30)) for _ in range(PASSAGES)]


def send_batch(token, items):
    """Returns the connection, without waiting for the reply."""
    connection = http.client.HTTPConnection("127.0.0.1", int(os.environ["PORT"]), timeout=300)
    headers = {"authorization": f"Bearer {token}", "content-type": "application/json"}
    connection.request("POST", "/orders/1/deliveries", json.dumps({"translations": items}), headers)
    return connection


def run_job():
    lingua = add_agency("Lingua", ["de"], new=0.2, similar=0.1, repeat=0.02)
    verba = add_agency("Verba", ["de"], new=0.5, similar=0.1, repeat=0.02)
    manual, other = write_manual(numbered(texts, "a")), write_manual(numbered(texts, "x")[1_000:])
    orders = [place_order(manual, "de", lingua), place_order(other, "de", verba)]
    writer = add_account(role="writer")
    revise(manual, 1, numbered(texts, "b")[::-1], writer)
    assert call(ADMIN, "GET", "/orders")["items"] == orders

    # These are large enough to queue behind each other, on several cores, while the edit is sent.
    added = [item for item in call(lingua.token, "GET", "/change-orders/1")["items"] if item["action"] == "added"]
    items = [{"line_id": item["line_id"], "text": item["source"].upper()} for item in added]
    sent = [send_batch(lingua.token, items[n::10]) for n in range(10)]
    time.sleep(0.5)
    revise(manual, 2, numbered(texts, "b")[:1], writer)
    assert all(each.getresponse().status == 201 for each in sent)
    assert {item["action"] for item in call(lingua.token, "GET", "/change-orders/2")["items"]} == {"kept"}


with_server(run_job)
