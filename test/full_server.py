#!/usr/bin/env python3
"""Tries what has to hold on a built server whose memory is really short."""
import sys
import time
from concurrent.futures import ThreadPoolExecutor

sys.dont_write_bytecode = True
import built_server as site
from built_server import ask, call, send

STOP_AND_WIPE = [{"command": "/bin/stop", "undo": {"command": "/bin/start"}}, {"command": "/bin/wipe"}]
LONG_STEPS = [{"command": "/" + "x" * 4000}] * 4


def enroll_fleet():
    hosts = [f"web-{number}.example.com" for number in range(1, 1001)]
    with ThreadPoolExecutor(8) as pool:
        list(pool.map(site.enroll, hosts))
    return hosts


def senior_on_a_full_server():
    site.start_afresh("senior", memory="128M")
    key, ann = site.enroll("h1"), site.add_administrator("ann")[1]
    sam_id, sam = site.add_senior("sam")
    runbook = site.publish(STOP_AND_WIPE)
    failing = call(ann, "POST", "/elevations", {"runbook": runbook, "hosts": ["h1"]})["id"]
    site.report(key, ask(key, failing, "/bin/stop", user="ann")[1], 1)

    opening = {"runbook": runbook, "hosts": enroll_fleet()}
    fillers = [site.add_administrator(f"filler-{number}")[1] for number in range(30)]

    def all_are_refused():
        return {send(token, "POST", "/elevations", opening)[0] for token in fillers} == {507}

    def stay_refused():
        time.sleep(1)
        return all_are_refused()

    while not (all_are_refused() and stay_refused()):
        pass

    long = {"title": "Long", "steps": LONG_STEPS, "max_hosts_at_once": 1}
    for path, bodies in (
        ("/elevations", [opening] * 100),
        ("/runbooks", [long] * 500),
        ("/people", [{"name": f"new-{number}"} for number in range(5000)]),
    ):
        statuses = [send(sam, "POST", path, body)[0] for body in bodies]
        assert set(statuses) == {507}, (path, statuses.count(201))

    assert ask(key, failing, "/bin/start", user="ann")[0] == 201
    assert send(site.olga, "DELETE", f"/people/{sam_id}")[0] == 204


if __name__ == "__main__":
    site.server = site.start()
    try:
        senior_on_a_full_server()
        site.stop()
    finally:
        site.server.kill()
