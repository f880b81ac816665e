#!/usr/bin/env python3
"""Has a senior approve 200,000 pending elevations, and then demotes him or removes him.
It takes a few minutes. Run it in an empty folder, with PROGRAM and PORT set."""
import shutil
import sys
from concurrent.futures import ThreadPoolExecutor
from pathlib import Path

sys.dont_write_bytecode = True
sys.path.insert(0, str(Path(__file__).resolve().parent.parent / "test"))
from harness import STOP_AND_WIPE, Server, call, send


def open_and_approve(number):
    elevation = call(askers[number % len(askers)], "POST", "/elevations", opening)["id"]
    call(sam, "POST", f"/elevations/{elevation}/approve")
    return elevation


with Server() as server:
    olga = server.olga
    server.enroll("h1")
    sam_id, sam = server.add_senior("sam")
    runbook = server.publish(STOP_AND_WIPE, approvals_needed=2, max_wait_minutes=10_080)
    opening = {"runbook": runbook, "hosts": ["h1"], "reason": "disk full"}
    askers = [server.add_administrator(f"asker-{number}")[1] for number in range(17)]
    with ThreadPoolExecutor(len(askers)) as pool:
        elevations = list(pool.map(open_and_approve, range(200_000)))

    for request, status, refusal in (
        (("PUT", f"/people/{sam_id}/role", {"role": "administrator"}), 200, 403),
        (("DELETE", f"/people/{sam_id}"), 204, 401),
    ):
        server.stop()
        server.folder = shutil.copytree("data", f"data-{status}")
        server.start()
        reply = send(olga, *request)
        assert reply[0] == status, reply
        assert send(sam, "POST", "/runbooks", {})[0] == refusal
        for elevation in (elevations[0], elevations[-1]):
            shown = call(olga, "POST", f"/elevations/{elevation}/approve")
            assert shown["status"] == "pending"
            assert [approval["by"] for approval in shown["approvals"]] == ["olga"]

    # The pending list has to pass over every elevation of someone who was removed.
    for person in call(olga, "GET", "/people")["items"][1:]:
        call(olga, "DELETE", f"/people/{person['id']}")
    assert call(olga, "GET", "/elevations?status=pending") == {"items": [], "next": None}
