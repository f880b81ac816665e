"""What the scripts in test/ and slow/ share: a built server, and ways to call it."""
import http.client
import json
import os
import subprocess
import time
from concurrent.futures import ThreadPoolExecutor

PASSWORD = "a long password"
STOP_AND_WIPE = [{"command": "/bin/stop", "undo": {"command": "/bin/start"}}, {"command": "/bin/wipe"}]
LONG_STEPS = [{"command": "/" + "x" * 4000}] * 4


class Server:
    """Runs PROGRAM on PORT during a `with` block, with its data in `folder`. `olga` is the token of
    its first owner."""

    def __init__(self, folder="data", memory=None):
        self.folder, self.memory = folder, memory

    def __enter__(self):
        self.start()
        try:
            self.olga = log_in("olga")
        except BaseException:
            self.kill()
            raise
        return self

    def __exit__(self, failure, *_):
        try:
            if failure is None:
                self.stop()
        finally:
            self.kill()

    def start(self):
        settings = {"OWNER_NAME": "olga", "OWNER_PASSWORD": PASSWORD, "DATA": self.folder}
        if self.memory:
            settings["STET_MEMORY"] = self.memory
        with open("server.log", "a") as log:
            self.process = subprocess.Popen(
                [os.environ["PROGRAM"]], env=os.environ | settings, stdout=subprocess.PIPE, stderr=log
            )
        assert self.process.stdout.readline(), "the server didn't start"

    def stop(self):
        self.process.terminate()
        assert self.process.wait(30) == 0, "the server didn't stop cleanly"

    def kill(self):
        self.process.kill()
        self.process.wait()

    def add_administrator(self, name):
        """Returns their id and their token."""
        invited = call(self.olga, "POST", "/people", {"name": name})
        call(None, "POST", "/join", {"code": invited["code"], "password": PASSWORD})
        return invited["id"], log_in(name)

    def add_senior(self, name):
        person, token = self.add_administrator(name)
        call(self.olga, "PUT", f"/people/{person}/role", {"role": "senior"})
        return person, token

    def enroll(self, host):
        """Returns the key of the host's agent."""
        return call(self.olga, "POST", "/hosts", {"name": host})["key"]

    def enroll_all(self, hosts):
        with ThreadPoolExecutor(8) as pool:
            return list(pool.map(self.enroll, hosts))

    def publish(self, steps, blanks={}, at_once=1, **terms):
        runbook = {"title": "Repair", "blanks": blanks, "steps": steps, "max_hosts_at_once": at_once}
        return call(self.olga, "POST", "/runbooks", runbook | terms)["id"]

    def open_elevation(self, steps, hosts, blanks={}, values={}, at_once=1):
        """Olga publishes a runbook of these steps, and opens it."""
        opening = {"runbook": self.publish(steps, blanks, at_once), "hosts": hosts, "values": values}
        return call(self.olga, "POST", "/elevations", opening)["id"]

    def enroll_fleet(self, size=1000):
        hosts = [f"web-{number}.example.com" for number in range(1, size + 1)]
        self.enroll_all(hosts)
        return hosts

    def fill_memory(self):
        """It takes many people, since each has an allowance."""
        self.enroll("filler")
        opening = {"runbook": self.publish(LONG_STEPS), "hosts": ["filler"]}
        tokens = [self.add_administrator(f"filler-{number}")[1] for number in range(20)]
        for token in tokens:
            statuses = [send(token, "POST", "/elevations", opening)[0] for _ in range(500)]
            if statuses[-100:] == [507] * 100:
                return
        assert False, "memory didn't fill"


def send(token, method, path, body=None, key=None):
    connection = http.client.HTTPConnection("127.0.0.1", int(os.environ["PORT"]), timeout=60)
    headers = {"content-type": "application/json"}
    if token:
        headers["authorization"] = f"Bearer {token}"
    if key:
        headers["idempotency-key"] = key
    began = time.monotonic()
    text = None if body is None else json.dumps(body, separators=(",", ":"))
    connection.request(method, path, text, headers)
    reply = connection.getresponse()
    data = reply.read()
    connection.close()
    if (elapsed := time.monotonic() - began) > 0.2:
        print(f"{method} {path[:60]} took {elapsed:.2f} s for {len(data)} bytes")
    return reply.status, json.loads(data or "null")


def call(token, method, path, body=None):
    status, reply = send(token, method, path, body)
    assert status < 300, (method, path, status, reply)
    return reply


def log_in(name):
    return call(None, "POST", "/login", {"name": name, "password": PASSWORD})["token"]


def ask(key, elevation, command, user="olga"):
    asking = {"elevation": elevation, "user": user, "command": command}
    return send(key, "POST", "/agent/runs", asking)


def report(key, run, exit_code):
    call(key, "PUT", f"/agent/runs/{run['id']}/outcome", {"exit_code": exit_code})
