"""The staff, proposals and checks that several scripts share."""
import time

from harness import Client

DECADE = "2027-01 2036-12"
NO_ROOM = "ERR full there's no room for more cursors"


def staff(count, first=0):
    return [f"person-{i}" for i in range(first, first + count)]


def long_name(number):
    """Conflicts list their proposals by name, so these make for long rows."""
    return f"a-proposal-with-a-long-name-{number}"


def office_requests(people, pay="60000 25 3 2027-07", terms="10"):
    """The requests that add these people, and the funder Ford."""
    return [f"FUNDER ford {terms}", *(f"PERSON {person} {pay}" for person in people)]


def effort_requests(name, people, months, effort):
    return [f"EFFORT {name} {person} {months} {effort}" for person in people]


def draft_requests(name, people, months, effort):
    """The requests that start a draft for Ford, with the same effort from each of these people."""
    return [f"NEW {name} ford {months}", *effort_requests(name, people, months, effort)]


def submit_rivals(writer, count, people, months):
    """Each proposal wants 30% of the same people."""
    for name in map(long_name, range(count)):
        writer.run([*draft_requests(name, people, months, 30), f"SUBMIT {name}"])


def overcommit_everyone(people, months, proposals):
    fay = Client("fay")
    fay.run(office_requests(people))
    submit_rivals(fay, proposals, people, months)


def check_room_comes_back(sessions, request):
    """Drops Ann's sessions. Once that's noticed, a new one can hold 8 cursors for the request."""
    for session in sessions:
        session.hang_up()
    ann, opened, deadline = Client("ann"), 0, time.monotonic() + 20
    while opened < 8:
        assert time.monotonic() < deadline, f"there's only room for {opened}"
        opened += ann.ask(request).startswith("OK")
    ann.run(f"CLOSE {cursor}" for cursor in range(1, 9))
