#!/usr/bin/env python3
"""Checks that one user's open cursors can't take the memory that the others need."""
from harness import Client, running_server

STAFF = [f"person-{i}" for i in range(100)]
DECADE = "2027-01 2036-12"
LARGEST = f"CONFLICTS {DECADE}"  # This comes to nearly the 4 MiB that a report may have.


def overcommit_everyone(finance):
    finance.run(["FUNDER ford 10", *(f"PERSON {each} 60000 25 3 2027-07" for each in STAFF)])
    for name in (f"a-proposal-with-a-long-name-{i}" for i in range(7)):
        efforts = [f"EFFORT {name} {person} {DECADE} 30" for person in STAFF]
        finance.run([f"NEW {name} ford {DECADE}", *efforts, f"SUBMIT {name}"])


with running_server(["ann", "bo"], STET_MEMORY="256M"):
    overcommit_everyone(Client("fay"))
    sessions = [Client("ann") for _ in range(80)]
    for session in sessions:
        reply = session.ask(LARGEST)
        assert reply.startswith(("OK", "ERR full")), reply
    assert len(Client("bo").report(LARGEST)) == 12_000
