"""The people in a translation job, the calls that they make, and words to write with."""
import itertools
import random
from collections import namedtuple

from service import ADMIN, all_pages, call

rng = random.Random(1)
vocabulary = [f"w{n}" for n in range(5_000)]
weights = list(itertools.accumulate(1 / (n + 1) for n in range(len(vocabulary))))

Agency = namedtuple("Agency", "id token")


def draw_text(length, cum_weights=weights):
    drawn = rng.choices(range(len(cum_weights)), cum_weights=cum_weights, k=length)
    return " ".join(vocabulary[n] for n in drawn)


def numbered(texts, prefix="p"):
    return [{"key": f"{prefix}{n}", "text": text} for n, text in enumerate(texts)]


def add_account(**account):
    """Returns its token."""
    added = call(ADMIN, "POST", "/accounts", {"name": account["role"], **account})
    return call(ADMIN, "POST", f"/accounts/{added['id']}/token")["token"]


def add_agency(name, languages, **rates):
    agency_id = call(ADMIN, "POST", "/agencies", {"name": name})["id"]
    for language in languages:
        call(ADMIN, "PUT", f"/agencies/{agency_id}/rates/{language}", rates)
    return Agency(agency_id, add_account(role="agency", agency_id=agency_id))


def write_manual(passages):
    """Returns its id."""
    return call(ADMIN, "POST", "/manuals", {"title": "Press", "passages": passages})["id"]


def revise(manual, based_on, passages, writer=ADMIN):
    """Returns the change orders."""
    body = {"based_on": based_on, "passages": passages}
    return call(writer, "PUT", f"/manuals/{manual}/passages", body)["change_orders"]


def place_order(manual, language, agency, reuse=False):
    wanted = {"manual_id": manual, "language": language, "agency_id": agency.id, "reuse": reuse}
    return call(ADMIN, "POST", "/orders", wanted)


def accept_all(reviewer):
    """Returns what was waiting."""
    waiting = all_pages(reviewer, "/translations/pending")
    for each in waiting:
        call(reviewer, "POST", f"/translations/{each['id']}/review", {"verdict": "accepted"})
    return waiting


def blockers(manual, language):
    return call(ADMIN, "GET", f"/manuals/{manual}/readiness/{language}")["blockers"]
