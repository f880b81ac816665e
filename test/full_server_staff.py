#!/usr/bin/env python3
"""Tries what senior staff can and can't do to a built server whose memory is really full."""
import sys
import time

sys.dont_write_bytecode = True
from harness import LONG_STEPS, STOP_AND_WIPE, Server, ask, call, log_in, report, send


def senior_on_a_full_server(server):
    key, ann = server.enroll("h1"), server.add_administrator("ann")[1]
    sam_id, sam = server.add_senior("sam")
    runbook = server.publish(STOP_AND_WIPE)
    failing = call(ann, "POST", "/elevations", {"runbook": runbook, "hosts": ["h1"]})["id"]
    report(key, ask(key, failing, "/bin/stop", user="ann")[1], 1)

    opening = {"runbook": runbook, "hosts": server.enroll_fleet()}
    fillers = [server.add_administrator(f"filler-{number}")[1] for number in range(30)]

    def all_are_refused():
        return {send(token, "POST", "/elevations", opening)[0] for token in fillers} == {507}

    def stay_refused():
        time.sleep(1)
        return all_are_refused()

    while not (all_are_refused() and stay_refused()):
        pass

    # Memory is now right at the limit, and what's in use varies a little with each request. A dip would
    # rightly let new work in, so go well past the limit, with keys that draw on the reserve.
    for number in range(2000):
        assert send(sam, "POST", f"/runbooks/{runbook}/resume", key=f"k{number}")[0] == 200

    long = {"title": "Long", "steps": LONG_STEPS, "max_hosts_at_once": 1}
    for path, bodies in (
        ("/elevations", [opening] * 100),
        ("/runbooks", [long] * 500),
        ("/people", [{"name": f"new-{number}"} for number in range(5000)]),
    ):
        statuses = [send(sam, "POST", path, body)[0] for body in bodies]
        assert set(statuses) == {507}, (path, statuses.count(201))

    assert ask(key, failing, "/bin/start", user="ann")[0] == 201
    assert send(server.olga, "DELETE", f"/people/{sam_id}")[0] == 204


def take_rights_away_with_no_room_left(server):
    """A senior can use up all the room that staff have, and that mustn't let him keep his role."""
    ann, (sam_id, sam) = server.add_administrator("ann")[1], server.add_senior("sam")
    server.enroll("h1")
    runbook = server.publish([{"command": "/" + "a" * 1500}], approvals_needed=2)
    opening = {"runbook": runbook, "hosts": ["h1"], "reason": "disk full"}
    pending = call(ann, "POST", "/elevations", opening)["id"]
    call(sam, "POST", f"/elevations/{pending}/approve")

    server.fill_memory()
    refusals = 0
    for number in range(20_000):
        refusals += send(sam, "POST", f"/runbooks/{runbook}/resume", key=f"k{number}")[0] == 507
        if refusals == 100:
            break
    assert refusals == 100, "the reserve wasn't used up"

    olga = log_in("olga")
    call(olga, "PUT", f"/people/{sam_id}/role", {"role": "administrator"})
    assert call(olga, "GET", f"/elevations/{pending}")["approvals"] == []
    call(olga, "DELETE", f"/people/{sam_id}")


def main():
    with Server("senior", memory="128M") as server:
        senior_on_a_full_server(server)
    with Server("exhausted", memory="128M") as server:
        take_rights_away_with_no_room_left(server)


main()
