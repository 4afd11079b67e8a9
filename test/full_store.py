#!/usr/bin/env python3
"""Fills a small server's memory with drafts, and checks that what's saved can still be read."""
from concurrent.futures import ThreadPoolExecutor

from harness import Client, running_server
from office import DECADE, draft_requests, office_requests, staff

STAFF = staff(100)
MEMORY = "64M"


def fill_with_drafts(session):
    ann = Client("ann")
    for name in (f"draft-{session}-{i}" for i in range(100)):
        for request in draft_requests(name, STAFF, DECADE, 30):
            reply = ann.ask(request)
            if reply != "OK":
                assert reply.startswith("ERR unsaved"), (request, reply)
                return
    assert False, "the drafts didn't fill the server"


def check_reports():
    bo = Client("bo")
    assert len(bo.report("PROPOSALS")) == 1
    assert len(bo.report("BUDGET reading")) == 11
    assert bo.report(f"CONFLICTS {DECADE}") == []


with running_server(["ann", "bo"], STET_MEMORY=MEMORY):
    Client("fay").run(office_requests(STAFF))
    Client("bo").run(draft_requests("reading", staff(1), DECADE, 50))
    with ThreadPoolExecutor(8) as pool:
        list(pool.map(fill_with_drafts, range(8)))
    check_reports()

# The same holds after a restart, and Ann can find a draft to delete.
with running_server(["ann", "bo"], STET_MEMORY=MEMORY):
    check_reports()
    ann = Client("ann")
    assert ann.report("PROPOSALS")[0].startswith("proposal id=ann/draft-0-0 ")
    ann.run(["DELETE draft-0-0"])
