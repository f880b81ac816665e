#!/usr/bin/env python3
"""Tries what has to hold on a built server whose memory is really short."""
import sys
import time
from concurrent.futures import ThreadPoolExecutor

sys.dont_write_bytecode = True
import built_server as site
from built_server import ask, call, send

STOP_AND_WIPE = [{"command": "/bin/stop", "undo": {"command": "/bin/start"}}, {"command": "/bin/wipe"}]
LONG_STEPS = [{"command": "/" + "x" * 4000}] * 4


def enroll_fleet(size=1000):
    hosts = [f"web-{number}.example.com" for number in range(1, size + 1)]
    with ThreadPoolExecutor(8) as pool:
        list(pool.map(site.enroll, hosts))
    return hosts


def senior_on_a_full_server():
    site.start_afresh("senior", memory="128M")
    key, ann = site.enroll("h1"), site.add_administrator("ann")[1]
    sam_id, sam = site.add_senior("sam")
    runbook = site.publish(STOP_AND_WIPE)
    failing = call(ann, "POST", "/elevations", {"runbook": runbook, "hosts": ["h1"]})["id"]
    site.report(key, ask(key, failing, "/bin/stop", user="ann")[1], 1)

    opening = {"runbook": runbook, "hosts": enroll_fleet()}
    fillers = [site.add_administrator(f"filler-{number}")[1] for number in range(30)]

    def all_are_refused():
        return {send(token, "POST", "/elevations", opening)[0] for token in fillers} == {507}

    def stay_refused():
        time.sleep(1)
        return all_are_refused()

    while not (all_are_refused() and stay_refused()):
        pass

    long = {"title": "Long", "steps": LONG_STEPS, "max_hosts_at_once": 1}
    for path, bodies in (
        ("/elevations", [opening] * 100),
        ("/runbooks", [long] * 500),
        ("/people", [{"name": f"new-{number}"} for number in range(5000)]),
    ):
        statuses = [send(sam, "POST", path, body)[0] for body in bodies]
        assert set(statuses) == {507}, (path, statuses.count(201))

    assert ask(key, failing, "/bin/start", user="ann")[0] == 201
    assert send(site.olga, "DELETE", f"/people/{sam_id}")[0] == 204


def take_rights_away_with_no_room_left():
    """A senior can use up all the room that staff have, and that mustn't let him keep his role."""
    site.start_afresh("exhausted", memory="128M")
    ann, (sam_id, sam) = site.add_administrator("ann")[1], site.add_senior("sam")
    site.enroll("h1")
    runbook = site.publish([{"command": "/" + "a" * 1500}], approvals_needed=2)
    opening = {"runbook": runbook, "hosts": ["h1"], "reason": "disk full"}
    pending = call(ann, "POST", "/elevations", opening)["id"]
    call(sam, "POST", f"/elevations/{pending}/approve")

    site.fill_memory()
    refusals = 0
    for number in range(20_000):
        refusals += send(sam, "POST", f"/runbooks/{runbook}/resume", key=f"k{number}")[0] == 507
        if refusals == 100:
            break
    assert refusals == 100, "the reserve wasn't used up"

    olga = site.log_in("olga")
    call(olga, "PUT", f"/people/{sam_id}/role", {"role": "administrator"})
    assert call(olga, "GET", f"/elevations/{pending}")["approvals"] == []
    call(olga, "DELETE", f"/people/{sam_id}")


def open_twice(token, opening, between=lambda: None):
    def count():
        return len(call(token, "GET", "/elevations")["items"])

    earlier = count()
    first = send(token, "POST", "/elevations", opening, key="opening")
    between()
    again = send(token, "POST", "/elevations", opening, key="opening")
    assert (first[0], again[0]) == (201, 201), again
    assert again[1] == first[1] and count() == earlier + 1


def retry_with_memory_half_used():
    site.start_afresh("half", memory="128M")
    key, ann = site.enroll("h1"), site.add_administrator("ann")[1]
    hosts = enroll_fleet(20)
    command = "/bin/sh -c '" + "echo a; " * 230 + "'"
    echoing, long = site.publish([{"command": command}]), site.publish(LONG_STEPS)
    for token in [site.add_administrator(name)[1] for name in ("bob", "cy")]:
        for _ in range(1700):
            call(token, "POST", "/elevations", {"runbook": long, "hosts": ["h1"]})

    elevation = call(ann, "POST", "/elevations", {"runbook": echoing, "hosts": ["h1"]})["id"]
    asking = {"elevation": elevation, "user": "ann", "command": command}
    first, again = (send(key, "POST", "/agent/runs", asking, key="ask") for _ in range(2))
    assert first[0] == 201 and again == first, again
    assert len(call(ann, "GET", f"/elevations/{elevation}/runs")["items"]) == 1
    site.report(key, first[1], 0)
    status, refusal = send(key, "POST", "/agent/runs", asking, key="ask")
    assert (status, refusal["error"]) == (409, "spent")

    open_twice(ann, {"runbook": site.publish(STOP_AND_WIPE), "hosts": hosts})


def retry_a_large_opening_after_a_restart():
    def restart():
        site.stop()
        site.server = site.start(DATA="large")

    site.start_afresh("large", memory="1G")
    ann = site.add_administrator("ann")[1]
    open_twice(ann, {"runbook": site.publish(LONG_STEPS), "hosts": enroll_fleet()}, between=restart)


def retry_the_largest_opening_with_memory_full():
    """Each host's first command is 16 KB once it's quoted."""
    site.start_afresh("largest", memory="128M")
    ann, value = site.add_administrator("ann")[1], "'" * 1024
    steps = [{"command": "/x" + " {v}" * 3 + " " + "b" * 1022}]
    runbook = site.publish(steps, {"v": {"type": "choice", "options": [value]}})
    opening = {"runbook": runbook, "hosts": enroll_fleet(), "values": {"v": value}}
    first = send(ann, "POST", "/elevations", opening, key="opening")
    site.fill_memory()
    again = send(ann, "POST", "/elevations", opening, key="opening")
    assert (first[0], again[0]) == (201, 201) and again[1]["id"] == first[1]["id"], again


if __name__ == "__main__":
    site.server = site.start()
    try:
        senior_on_a_full_server()
        take_rights_away_with_no_room_left()
        retry_with_memory_half_used()
        retry_a_large_opening_after_a_restart()
        retry_the_largest_opening_with_memory_full()
        site.stop()
    finally:
        site.server.kill()
