"""Starts the built server and calls it, for the scripts beside this file."""
import http.client
import json
import os
import subprocess
import time
from pathlib import Path

PORT = int(os.environ["PORT"])


def start(**settings):
    server = subprocess.Popen([os.environ["PROGRAM"]], env=os.environ | settings,
                              stdout=subprocess.PIPE)
    assert server.stdout.readline(), "the server didn't start"
    return server


def stored_files(data="data"):
    return {path for path in Path(data, "blobs").iterdir() if not path.name.endswith("-kit")}


def send(token, method, path, body=None, headers={}):
    connection = http.client.HTTPConnection("127.0.0.1", PORT, timeout=120)
    connection.request(method, path, body, {"authorization": f"Bearer {token}", **headers})
    return connection.getresponse()


def call(token, method, path, body=None):
    sent = None if body is None else json.dumps(body)
    response = send(token, method, path, sent, {"content-type": "application/json"})
    text = response.read()
    assert response.status < 300, (method, path, response.status, text)
    return json.loads(text)


class Team:
    def __init__(self, name):
        self.token = call("", "POST", "/join", {"name": name, "password": "a long password"})["token"]
        self.path = "/teams/" + call(self.token, "POST", "/teams", {"name": name})["id"]

    def save_rules(self, resets):
        saved = call(self.token, "POST", f"{self.path}/rule-sets", {"name": "soc", "resets": resets})
        return f"{self.path}/rule-sets/{saved['id']}"

    def upload(self, rules, body, size, query=""):
        response = send(self.token, "POST", f"{rules}/traces{query}", body, {"content-length": str(size)})
        assert response.status == 202, (response.status, response.read())
        return f"{self.path}/traces/{json.load(response)['id']}"

    def report(self, trace, seconds=300):
        deadline = time.monotonic() + seconds
        while (report := call(self.token, "GET", trace))["verdict"] == "waiting":
            assert time.monotonic() < deadline, "the trace was never checked"
            time.sleep(0.02)
        return report

    def failed_report(self, trace):
        deadline = time.monotonic() + 300
        while "problem" not in (report := call(self.token, "GET", trace)):
            assert report["verdict"] == "waiting" and time.monotonic() < deadline, report
            time.sleep(0.02)
        return report

    def hold_workers(self, count=2):
        """Returns long traces that keep the team's later ones queued, until they're deleted or checked."""
        outputs = [f"o{i}" for i in range(18)]
        lines = [f"r{i}" for i in range(80)]
        rules = self.save_rules([{"signal": line, "active": "high", "min_hold": 1, "after": lines[:i],
                                  "quiet": [{"signal": name, "level": "high"} for name in outputs]}
                                 for i, line in enumerate(lines)])
        file = f"cycle,{','.join(lines + outputs)}\n".encode()
        file += b"".join(b"%d%s\n" % (cycle, b",1" * 98) for cycle in range(500_000))
        return [self.upload(rules, file, len(file)) for _ in range(count)]

    def delete(self, traces):
        for trace in traces:
            assert send(self.token, "DELETE", trace).status == 204

    def waiting(self):
        traces = call(self.token, "GET", f"{self.path}/traces")["traces"]
        return sum(trace["verdict"] == "waiting" for trace in traces)
