#!/usr/bin/env python3
"""Checks that one user's open cursors can't take the memory that the others need."""
import time
from concurrent.futures import ThreadPoolExecutor

from harness import Client, running_server

STAFF = [f"person-{i}" for i in range(100)]
DECADE = "2027-01 2036-12"
LARGEST = f"CONFLICTS {DECADE}"  # This comes to nearly the 4 MiB that a report may have.
REFUSAL = "ERR full there's no room for more cursors"


def overcommit_everyone(finance):
    finance.run(["FUNDER ford 10", *(f"PERSON {each} 60000 25 3 2027-07" for each in STAFF)])
    for name in (f"a-proposal-with-a-long-name-{i}" for i in range(7)):
        efforts = [f"EFFORT {name} {person} {DECADE} 30" for person in STAFF]
        finance.run([f"NEW {name} ford {DECADE}", *efforts, f"SUBMIT {name}"])


def hoard(request, per_session):
    """Ann opens cursors until she's refused. Returns her sessions."""
    sessions = []
    for _ in range(200):
        sessions.append(Client("ann"))
        for _ in range(per_session):
            reply = sessions[-1].ask(request)
            if not reply.startswith("OK"):
                assert reply == REFUSAL, reply
                return sessions
    assert False, f"nothing limits {request}"


def check_room_comes_back():
    """Once her dropped connections are noticed, one session can hold 8 of the largest reports."""
    ann, opened, deadline = Client("ann"), 0, time.monotonic() + 20
    while opened < 8:
        assert time.monotonic() < deadline, f"there's only room for {opened}"
        opened += ann.ask(LARGEST).startswith("OK")
    ann.run(f"CLOSE {cursor}" for cursor in range(1, 9))


def check_sessions_at_once():
    sessions = [Client("ann") for _ in range(20)]
    with ThreadPoolExecutor(len(sessions)) as pool:
        replies = list(pool.map(lambda session: session.ask(LARGEST), sessions))
    assert sorted(replies) == [REFUSAL] * 12 + ["OK cursor=1 rows=12000"] * 8, replies


with running_server(["ann", "bo"], STET_MEMORY="256M"):
    overcommit_everyone(Client("fay"))
    Client("fay").run(f"FUNDER funder-{i} 10 travel equipment supplies" for i in range(5_000))
    for request in [LARGEST, "CHECK fay/a-proposal-with-a-long-name-0", "FUNDERS"]:
        for per_session in [1, 8]:
            sessions = hoard(request, per_session)
            assert len(Client("bo").report(LARGEST)) == 12_000
            for session in sessions:
                session.hang_up()
            check_room_comes_back()
    check_sessions_at_once()
