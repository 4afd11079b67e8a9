#!/usr/bin/env python3
"""Checks that one user's open cursors can't take the memory that the others need."""
from concurrent.futures import ThreadPoolExecutor

from harness import Client, running_server
from office import DECADE, NO_ROOM, check_room_comes_back, long_name, overcommit_everyone, staff

LARGEST = f"CONFLICTS {DECADE}"  # This comes to nearly the 4 MiB that a report may have.


def hoard(request, per_session):
    """Ann opens cursors until she's refused. Returns her sessions."""
    sessions = []
    for _ in range(200):
        sessions.append(Client("ann"))
        for _ in range(per_session):
            reply = sessions[-1].ask(request)
            if not reply.startswith("OK"):
                assert reply == NO_ROOM, reply
                return sessions
    assert False, f"nothing limits {request}"


def check_sessions_at_once():
    sessions = [Client("ann") for _ in range(20)]
    with ThreadPoolExecutor(len(sessions)) as pool:
        replies = list(pool.map(lambda session: session.ask(LARGEST), sessions))
    assert sorted(replies) == [NO_ROOM] * 12 + ["OK cursor=1 rows=12000"] * 8, replies


with running_server(["ann", "bo"], STET_MEMORY="256M"):
    overcommit_everyone(staff(100), DECADE, proposals=7)
    Client("fay").run(f"FUNDER funder-{i} 10 travel equipment supplies" for i in range(5_000))
    for request in [LARGEST, f"CHECK fay/{long_name(0)}", "FUNDERS"]:
        for per_session in [1, 8]:
            sessions = hoard(request, per_session)
            assert len(Client("bo").report(LARGEST)) == 12_000
            check_room_comes_back(sessions, LARGEST)
    check_sessions_at_once()
