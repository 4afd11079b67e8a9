#!/usr/bin/env python3
"""Checks that replies which one user doesn't read can't take the memory that the others need."""
import time

from harness import Client, running_server

STAFF = [f"person-{i}" for i in range(10)]
MONTHS = "2027-01 2035-04"
REPORT = f"CONFLICTS {MONTHS}"  # This has 1,000 rows, and about 2.4 MB.


def overcommit_everyone(finance):
    finance.run(["FUNDER ford 10", *(f"PERSON {each} 60000 25 3 2027-07" for each in STAFF)])
    for name in (f"a-proposal-with-a-long-name-{i}" for i in range(66)):
        efforts = [f"EFFORT {name} {person} {MONTHS} 30" for person in STAFF]
        finance.run([f"NEW {name} ford {MONTHS}", *efforts, f"SUBMIT {name}"])


def fetch_without_reading():
    ann = Client("ann")
    ann.socket.sendall("".join(f"{REPORT}\nFETCH {n} 1000\n" for n in range(1, 5)).encode())
    time.sleep(0.15)
    return ann


def check_room_comes_back():
    """Once her dropped connections are noticed, one session can hold 8 of the reports."""
    ann, opened, deadline = Client("ann"), 0, time.monotonic() + 20
    while opened < 8:
        assert time.monotonic() < deadline, f"there's only room for {opened}"
        opened += ann.ask(REPORT).startswith("OK")


with running_server(["ann", "bo"], STET_MEMORY="256M"):
    overcommit_everyone(Client("fay"))
    sessions = [fetch_without_reading() for _ in range(70)]
    assert len(Client("bo").report(REPORT)) == 1_000
    assert Client("ann").ask(REPORT) == "ERR full there's no room for more cursors"
    for session in sessions:
        session.hang_up()
    check_room_comes_back()
