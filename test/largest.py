#!/usr/bin/env python3
"""Runs the largest proposal and amendment, and a crowd of clients, through the built server.

RIVALS is how many other proposals want the same staff.
"""
import os
import time
from concurrent.futures import ThreadPoolExecutor

from harness import Client, fields, running_server
from office import draft_requests, effort_requests, long_name, office_requests, staff, submit_rivals

RIVALS = int(os.environ.get("RIVALS", 200))
WRITERS = [f"writer-{i}" for i in range(20)]
LAST_DECADE = "2190-01 2199-12"


def cents(row, field):
    return int(fields(row).get(field, "0").replace(".", ""))


def check_largest_budget(finance, writer):
    """Everything is at its limit: the months, the lines, the amounts and the count of raises."""
    highest_pay = "98000000 200 0.01 2000-01"
    finance.run(office_requests(staff(2000), highest_pay, terms="200 equipment"))
    assert finance.ask("PERSON another 1 0 0 2000-01").startswith("ERR full")
    writer.run(draft_requests("big", staff(100), LAST_DECADE, 100))
    writer.run(f"EXPENSE big e{i} travel {LAST_DECADE} 100000000" for i in range(500))

    *rows, total = writer.report("BUDGET big months")
    assert cents(total, "travel") == 500 * 120 * 100_000_000_00
    for field in ["salary", "benefits", "travel", "overhead", "total"]:
        for kind in ["month", "year"]:
            assert sum(cents(row, field) for row in rows if row.startswith(kind)) == cents(total, field)
    assert len(writer.report("BUDGET big staff")) == 10 * 100 + 10 + 1
    shown = writer.report("SHOW big")
    assert len(shown) == 1 + 100 + 500

    assert writer.timed("MOVE big 2190-02").startswith("ERR bad")
    assert writer.timed("MOVE big 2000-01") == "OK"
    assert writer.report("SHOW big") == [row.replace("=219", "=200") for row in shown]
    assert writer.timed("MOVE big 2190-01") == "OK"
    assert writer.report("BUDGET big months") == [*rows, total]

    amount = fields(total)["total"]
    assert writer.timed("SUBMIT big") == f"OK total={amount}"
    assert finance.timed("AWARD big 0") == f"ERR mismatch total={amount} expected=0.00"
    assert finance.timed(f"AWARD big {amount}") == "OK"
    finance.run(["REVOKE big", "DECLINE big"])

    writer.run(f"EXPENSE big e{i} travel {LAST_DECADE} 0" for i in range(500))
    ceiling = cents(writer.report("BUDGET big")[-1], "total") - 1
    writer.run([f"CEILING big {ceiling // 100}.{ceiling % 100:02}"])
    with ThreadPoolExecutor(1) as pool:
        solving = pool.submit(writer.timed, f"SOLVE big person-0 {LAST_DECADE}")
        time.sleep(0.1)
        assert len(finance.report("FUNDERS")) == 1
        assert solving.result().startswith("OK effort=99.99 ")
    writer.run(["CEILING big none"])
    assert writer.timed("SUBMIT big").startswith("OK")


def check_largest_amendment(finance):
    """Amends all that a proposal can hold, and then swaps every person for one who's not on it."""
    finance.run(draft_requests("won", staff(100, first=100), LAST_DECADE, 100))
    finance.run(f"EXPENSE won {i:032} travel {LAST_DECADE} 100000000" for i in range(500))
    submitted = finance.ask("SUBMIT won")
    finance.run(["AWARD won", "FUNDER ford 1 travel salary"])

    assert finance.timed("AMEND won same 2199-12") == "OK"
    assert finance.report("BUDGET same months") == finance.report("BUDGET won months")
    assert finance.timed("EXPENSE same more travel 2199-11 2199-12 1").startswith("ERR locked")
    assert finance.timed("MOVE same 2000-01").startswith("ERR locked")
    assert finance.timed("SUBMIT same") == submitted
    assert finance.report("CHECK same") == []
    assert finance.timed("REVOKE won") == "ERR pending amendment=fay/same"
    assert finance.timed(f"AWARD same {fields(submitted)['total']}") == "OK"

    assert finance.timed("AMEND same other 2190-01 2199-11") == "OK"
    finance.run(effort_requests("other", staff(100, first=100), "2190-01 2199-11", 0))
    finance.run(effort_requests("other", staff(100, first=200), "2190-01 2199-11", 100))
    assert finance.timed("SUBMIT other").startswith("OK")
    assert finance.timed("AWARD other") == "OK"


def check_crowd(finance):
    share = RIVALS // len(WRITERS)
    with ThreadPoolExecutor(len(WRITERS)) as pool:
        clients = map(Client, WRITERS)
        list(pool.map(lambda client: submit_rivals(client, share, staff(10), LAST_DECADE), clients))
        assert len(finance.report("PROPOSALS")) == RIVALS + 1
        assert finance.timed(f"CONFLICTS {LAST_DECADE}").startswith("ERR long")
        assert finance.timed("CHECK fay/big").startswith("ERR long")
        assert len(finance.report("CONFLICTS 2190-01 2190-01 person-0")) == 1
        assert len(finance.report("CHECK fay/big 2190-01 2190-01 person-0")) == 1
        assert finance.report("CONFLICTS 2180-01 2189-12") == []
        assert finance.timed("AWARD fay/big") == "OK"
        finance.run(["REVOKE fay/big"])

        # Each takes 30% of the same people, so just three can win.
        awards = [f"AWARD {writer}/{long_name(0)}" for writer in WRITERS]
        replies = list(pool.map(lambda award: Client("fay").ask(award), awards))
        assert replies.count("OK") == 3, replies
        assert all(reply == "OK" or reply.startswith("ERR overcommitted") for reply in replies)


with running_server(WRITERS):
    check_largest_budget(Client("fay"), Client("fay"))
    check_crowd(Client("fay"))
    check_largest_amendment(Client("fay"))
