#!/usr/bin/env python3
"""Takes a manual of the largest size through a whole job, on the built program.

PASSAGES, WORDS (a passage's most) and LANGUAGES change its size, for timing by hand.
"""
import os

from jobs import (
    accept_all, add_account, add_agency, blockers, draw_text, numbered, place_order, revise, rng,
    vocabulary, write_manual,
)
from service import ADMIN, all_pages, call, with_server

PASSAGES = int(os.environ.get("PASSAGES", 10_000))
WORDS = int(os.environ.get("WORDS", 30))
LANGUAGES = [f"de-{n}" for n in range(int(os.environ.get("LANGUAGES", 2)))]


def draft_manual():
    """A tenth of its passages repeat an earlier one, and a fifth add a word to one."""
    texts = []
    for _ in range(PASSAGES):
        draw = rng.random() if texts else 1
        if draw < 0.1:
            texts.append(rng.choice(texts))
        elif draw < 0.3:
            texts.append(f"{rng.choice(texts)} {rng.choice(vocabulary)}")
        else:
            texts.append(draw_text(rng.randint(3, WORDS)))
    return numbered(texts)


def check_shipped(manual, passages):
    """Returns the id of each passage's translation."""
    shipped = call(ADMIN, "GET", f"/manuals/{manual}/translations/{LANGUAGES[0]}")["passages"]
    ids = [each.pop("translation_id") for each in shipped]
    assert len(set(ids)) == len(passages)
    assert shipped == [{"key": each["key"], "text": each["text"].upper()} for each in passages]
    return ids


def reuse_in_sister_manual(passages, agency, reviewer):
    """`passages` have all been accepted in the first language."""
    manual = write_manual(passages)
    order = place_order(manual, LANGUAGES[0], agency, reuse=True)
    assert order["first_total"] == 0 < order["saved"]

    # Edits changed what's just before the first two, after their first lines were added. The last
    # 20 were taken back, though the same texts have been accepted since.
    waiting = accept_all(reviewer)
    expected = [1, PASSAGES // 2, *range(PASSAGES - 20, PASSAGES)]
    assert [each["key"] for each in waiting] == [f"p{n}" for n in expected]

    # Each passage gets a new key, and nearly all a new context. One is rejected, and then all go.
    revise(manual, 1, numbered([each["text"] for each in reversed(passages)], "r"))
    waiting = all_pages(reviewer, "/translations/pending")
    assert len(waiting) > 0.99 * PASSAGES
    assert all(each["reused"] and each["translation"] == each["source"].upper() for each in waiting)
    rejection = {"verdict": "rejected", "comment": "Wrong tense"}
    call(reviewer, "POST", f"/translations/{waiting[-1]['id']}/review", rejection)
    assert call(ADMIN, "GET", f"/orders/{order['id']}")["total"] > 0
    revise(manual, 2, passages)

    assert all_pages(reviewer, "/translations/pending") == []
    shown = call(ADMIN, "GET", f"/orders/{order['id']}")
    lines = all_pages(ADMIN, f"/orders/{order['id']}/lines")
    words = sum(line["words"] for line in lines if line["status"] == "accepted")
    assert (shown["total"], shown["saved"]) == (0, words * order["rates"]["repeat"])
    check_shipped(manual, passages)


def run_job():
    agency = add_agency("Lingua", LANGUAGES, new=0.21, similar=0.125, repeat=0.03)
    reviewer = add_account(role="reviewer", languages=LANGUAGES)

    passages = draft_manual()
    manual = write_manual(passages)
    orders = [place_order(manual, language, agency)["id"] for language in LANGUAGES]

    def send_edit(based_on):
        issued = revise(manual, based_on, passages)
        assert len(issued) == len(LANGUAGES), issued
        return call(agency.token, "GET", f"/change-orders/{issued[0]['id']}")

    # Rewrite all of it, then half of it, and then one passage.
    passages = draft_manual()
    assert len(send_edit(1)["items"]) == 2 * PASSAGES
    passages[: PASSAGES // 2] = draft_manual()[: PASSAGES // 2]
    assert any(item["action"] == "repriced" for item in send_edit(2)["items"])
    passages[0]["text"] = "Open the red valve."
    send_edit(3)

    order = f"/orders/{orders[0]}"
    lines = [line for line in all_pages(agency.token, f"{order}/lines") if line["status"] == "ordered"]
    assert len(lines) == PASSAGES
    at_full_rate = [line["source"] for line in lines if line["kind"] == "new"]
    assert len(at_full_rate) == len(set(at_full_rate))

    batch = [{"line_id": line["id"], "text": line["source"].upper()} for line in lines]
    receipt = call(agency.token, "POST", f"{order}/deliveries", {"translations": batch})
    assert all(item["outcome"] == "received" for item in receipt["translations"])
    assert len(blockers(manual, LANGUAGES[0])) == PASSAGES
    accept_all(reviewer)

    progress = call(ADMIN, "GET", f"/manuals/{manual}/readiness")["languages"]
    assert [each["language"] for each in progress if each["is_ready"]] == LANGUAGES[:1]
    ids = check_shipped(manual, passages)

    # Proofreading finds mistakes in 20 passages, and the agency delivers those again.
    for translation in ids[-20:]:
        call(reviewer, "POST", f"/translations/{translation}/take-back", {"comment": "Wrong valve"})
    receipt = call(agency.token, "POST", f"{order}/deliveries", {"translations": batch})
    assert sum(item["outcome"] == "received" for item in receipt["translations"]) == 20
    accept_all(reviewer)
    assert set(ids) - set(check_shipped(manual, passages)) == set(ids[-20:])

    total = sum(line["price"] for line in lines)
    charges = [{"line_id": line["id"], "amount": line["price"]} for line in lines]
    invoice = call(agency.token, "POST", "/invoices", {"number": "1", "total": total, "lines": charges})
    assert invoice["status"] == "approved"
    shown = call(agency.token, "GET", order)
    changes = sum(change["amount"] for change in all_pages(agency.token, f"{order}/change-orders"))
    assert shown["billed"] == shown["total"] == shown["first_total"] + changes == total

    call(ADMIN, "POST", f"/orders/{orders[-1]}/close")
    assert all_pages(agency.token, "/orders")[-1]["total"] == 0

    reuse_in_sister_manual(passages, agency, reviewer)


with_server(run_job)
