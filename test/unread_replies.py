#!/usr/bin/env python3
"""Checks that replies which one user doesn't read can't take the memory that the others need."""
import time

from harness import Client, running_server
from office import NO_ROOM, check_room_comes_back, overcommit_everyone, staff

MONTHS = "2027-01 2035-04"
REPORT = f"CONFLICTS {MONTHS}"  # This has 1,000 rows, and about 2.4 MB.


def fetch_without_reading():
    ann = Client("ann")
    ann.socket.sendall("".join(f"{REPORT}\nFETCH {n} 1000\n" for n in range(1, 5)).encode())
    time.sleep(0.15)
    return ann


with running_server(["ann", "bo"], STET_MEMORY="256M"):
    overcommit_everyone(staff(10), MONTHS, proposals=66)
    sessions = [fetch_without_reading() for _ in range(70)]
    assert len(Client("bo").report(REPORT)) == 1_000
    assert Client("ann").ask(REPORT) == NO_ROOM
    check_room_comes_back(sessions, REPORT)
