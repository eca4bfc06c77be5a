#!/usr/bin/env python3
"""Damages the files of long traces while the built server is stopped, and then restores them."""
import sys
import time

sys.dont_write_bytecode = True
from client import Team, call, send, start, stored_files

RULES = [{"signal": "rst", "active": "high", "min_hold": 3, "quiet": [{"signal": "tx"}]}]

# This is read in several batches, so its first rows are checked before its last are read.
FILE = b"cycle,rst,tx,bus\n" + b"".join(b"%d,%d,0,%040x\n" % (i, i < 3, i) for i in range(200_000))

DAMAGES = [
    lambda path, stored: path.write_bytes(stored.replace(b"\n1,1,0", b"\n1,!,0")),
    lambda path, stored: path.write_bytes(stored.replace(b"\n199999,0", b"\n199999,1")),
    lambda path, stored: path.write_bytes(stored[:-1_000]),
    lambda path, stored: path.unlink(),
]

server = start()
try:
    team = Team("red")
    rules, ahead = team.save_rules(RULES), team.hold_workers()
    others = stored_files()
    traces = [team.upload(rules, FILE, len(FILE)) for _ in DAMAGES]
    files = {path: path.read_bytes() for path in stored_files() - others}
    server.terminate()
    server.wait()
    for damage, (path, stored) in zip(DAMAGES, files.items(), strict=True):
        damage(path, stored)

    # Neither a check that was stopped nor a place in the queue is a problem.
    server = start()
    time.sleep(2)  # The stopped checks begin again.
    for trace in ahead + traces:
        report = call(team.token, "GET", trace)
        assert report["verdict"] == "waiting" and "problem" not in report, report

    team.delete(ahead)
    for trace in traces:
        report = team.failed_report(trace)
        assert report["verdict"] == "waiting" and "failed on the server" in report["problem"], report
        assert send(team.token, "GET", f"{trace}/violations.csv").status == 409

    assert team.report(team.upload(rules, FILE, len(FILE)))["verdict"] == "clean"
    for path, stored in files.items():
        path.write_bytes(stored)
    for trace in traces:
        report = team.report(trace)
        assert report["verdict"] == "clean" and "problem" not in report, report
finally:
    server.kill()
