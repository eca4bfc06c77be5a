#!/usr/bin/env python3
"""Has urgent traces skip a backlog of long checks on the built server, before and after a kill."""
import sys

sys.dont_write_bytecode = True
from client import Team, start

RULES = [{"signal": "rst", "active": "high", "min_hold": 2}]
FILE = b"cycle,rst\n0,1\n1,0\n"

server = start()
try:
    team = Team("red")
    rules = team.save_rules(RULES)
    backlog = team.hold_workers(6)
    ordinary = team.upload(rules, FILE, len(FILE))

    # It takes the first worker that's free.
    urgent = team.upload(rules, FILE, len(FILE), "?urgent=true")
    team.delete([backlog.pop(0)])
    assert team.report(urgent)["verdict"] == "violated"
    assert team.waiting() >= 4, "the urgent trace waited for the backlog"

    urgent = team.upload(rules, FILE, len(FILE), "?urgent=true")
    server.kill()
    server.wait()
    server = start()
    report = team.report(urgent)
    assert report["urgent"] is True and team.waiting() >= 4, report

    team.delete(backlog)
    assert team.report(ordinary)["rules"] == report["rules"]
finally:
    server.kill()
