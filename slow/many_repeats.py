#!/usr/bin/env python3
"""Has an administrator send 70,000 requests that change nothing, and checks that others still have
room. It takes a few minutes. Run it in an empty folder, with PROGRAM and PORT set."""
import sys
from pathlib import Path

sys.dont_write_bytecode = True
sys.path.insert(0, str(Path(__file__).resolve().parent.parent / "test"))
from harness import LONG_STEPS, STOP_AND_WIPE, Server, call, send

for verb, body in (("handover", {"to": "bob"}), ("close", None)):
    with Server(verb, memory="256M") as server:
        server.enroll("h1")
        ann, bob = (server.add_administrator(name)[1] for name in ("ann", "bob"))
        opening = {"runbook": server.publish(STOP_AND_WIPE), "hosts": ["h1"], "reason": "\x01" * 260}
        path = f"/elevations/{call(bob, 'POST', '/elevations', opening)['id']}/{verb}"
        statuses = {send(bob, "POST", path, body, key=f"k{number}")[0] for number in range(70_000)}

        long = {"runbook": server.publish(LONG_STEPS), "hosts": ["h1"]}
        while (opened := send(bob, "POST", "/elevations", long))[0] == 201:
            pass
        assert (opened[0], opened[1]["error"]) == (403, "over_allowance"), opened
        assert statuses == {200}, statuses
        for _ in range(20):
            call(ann, "POST", "/elevations", long)
