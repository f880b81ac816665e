#!/usr/bin/env python3
"""Hands one person more elevations than one change to the store could edit, and removes them.
It takes a few minutes. Run it in an empty folder, with PROGRAM and PORT set."""
import sys
from concurrent.futures import ThreadPoolExecutor
from pathlib import Path

sys.dont_write_bytecode = True
sys.path.insert(0, str(Path(__file__).resolve().parent.parent / "test"))
from harness import Server, call, send


def hand_over_a_days_allowance(token):
    while (opened := send(token, "POST", "/elevations", opening))[0] == 201:
        call(token, "POST", f"/elevations/{opened[1]['id']}/handover", {"to": "bo"})
    assert opened[1]["error"] == "over_allowance", opened


with Server() as server:
    server.enroll("a")
    bo = server.add_administrator("bo")[0]
    opening = {"runbook": server.publish([{"command": "/a"}]), "hosts": ["a"]}
    givers = [server.add_administrator(f"giver-{number}")[1] for number in range(14)]
    with ThreadPoolExecutor(len(givers)) as pool:
        list(pool.map(hand_over_a_days_allowance, givers))

    call(server.olga, "DELETE", f"/people/{bo}")
    cursor = ""
    while cursor is not None:
        page = call(server.olga, "GET", f"/elevations?limit=200&from={cursor}")
        assert all(item["status"] == "ended" for item in page["items"])
        cursor = page["next"]
