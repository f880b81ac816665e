#!/usr/bin/env python3
"""Tries retries on a built server that's short of memory for keeping their replies."""
import sys

sys.dont_write_bytecode = True
from harness import LONG_STEPS, STOP_AND_WIPE, Server, call, report, send


def open_twice(token, opening, between=lambda: None):
    def count():
        return len(call(token, "GET", "/elevations")["items"])

    earlier = count()
    first = send(token, "POST", "/elevations", opening, key="opening")
    between()
    again = send(token, "POST", "/elevations", opening, key="opening")
    assert (first[0], again[0]) == (201, 201), again
    assert again[1] == first[1] and count() == earlier + 1


def retry_with_memory_half_used(server):
    key, ann = server.enroll("h1"), server.add_administrator("ann")[1]
    hosts = server.enroll_fleet(20)
    command = "/bin/sh -c '" + "echo a; " * 230 + "'"
    echoing, long = server.publish([{"command": command}]), server.publish(LONG_STEPS)
    for token in [server.add_administrator(name)[1] for name in ("bob", "cy")]:
        for _ in range(1700):
            call(token, "POST", "/elevations", {"runbook": long, "hosts": ["h1"]})

    elevation = call(ann, "POST", "/elevations", {"runbook": echoing, "hosts": ["h1"]})["id"]
    asking = {"elevation": elevation, "user": "ann", "command": command}
    first, again = (send(key, "POST", "/agent/runs", asking, key="ask") for _ in range(2))
    assert first[0] == 201 and again == first, again
    assert len(call(ann, "GET", f"/elevations/{elevation}/runs")["items"]) == 1
    report(key, first[1], 0)
    status, refusal = send(key, "POST", "/agent/runs", asking, key="ask")
    assert (status, refusal["error"]) == (409, "spent")

    open_twice(ann, {"runbook": server.publish(STOP_AND_WIPE), "hosts": hosts})


def retry_a_large_opening_after_a_restart(server):
    def restart():
        server.stop()
        server.start()

    ann = server.add_administrator("ann")[1]
    open_twice(ann, {"runbook": server.publish(LONG_STEPS), "hosts": server.enroll_fleet()}, between=restart)


def retry_the_largest_opening_with_memory_full(server):
    """Each host's first command is 16 KB once it's quoted."""
    ann, value = server.add_administrator("ann")[1], "'" * 1024
    steps = [{"command": "/x" + " {v}" * 3 + " " + "b" * 1022}]
    runbook = server.publish(steps, {"v": {"type": "choice", "options": [value]}})
    opening = {"runbook": runbook, "hosts": server.enroll_fleet(), "values": {"v": value}}
    first = send(ann, "POST", "/elevations", opening, key="opening")
    server.fill_memory()
    again = send(ann, "POST", "/elevations", opening, key="opening")
    assert (first[0], again[0]) == (201, 201) and again[1]["id"] == first[1]["id"], again


def main():
    with Server("half", memory="128M") as server:
        retry_with_memory_half_used(server)
    with Server("large", memory="1G") as server:
        retry_a_large_opening_after_a_restart(server)
    with Server("largest", memory="128M") as server:
        retry_the_largest_opening_with_memory_full(server)


main()
