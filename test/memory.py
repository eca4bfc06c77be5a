#!/usr/bin/env python3
"""Gives the built server little memory, and has one team store more than would fit in it."""
import json
import sys
from concurrent.futures import ThreadPoolExecutor

sys.dont_write_bytecode = True
from client import Team, send, start, stored_files

# Run this with --thorough. A development build's own code takes 12 MB, which leaves too little.
MEMORY = "32M"

SMALL_RULES = [{"signal": "rst", "active": "high", "min_hold": 1}]
SMALL_TRACE = b"cycle,rst\n0,1\n1,0\n"

# These make 4,959 rules.
LINES = [f"r{i}" for i in range(57)]
DENSE_RULES = [{"signal": line, "active": "high", "min_hold": 1, "after": LINES[:i],
                "quiet": [{"signal": output} for output in LINES]} for i, line in enumerate(LINES)]


# There's one of these for each kind of thing that a team can pile up. Each returns the statuses
# that it got.
def pile_up_reports(team):
    rules = team.save_rules(DENSE_RULES)
    file = f"cycle,{','.join(LINES)}\n0{',1' * len(LINES)}\n".encode()
    return {send(team.token, "POST", f"{rules}/traces", file).status for _ in range(1_000)}


def pile_up_rule_sets(team):
    body = json.dumps({"name": "soc", "resets": DENSE_RULES})
    headers = {"content-type": "application/json"}
    return {send(team.token, "POST", f"{team.path}/rule-sets", body, headers).status
            for _ in range(300)}


def pile_up_traces(team):
    """The reply to each of these is stored too, under its idempotency key."""
    path = f"{team.save_rules(SMALL_RULES)}/traces?name={'n' * 200}"

    def upload(number):
        return send(team.token, "POST", path, b"", {"idempotency-key": f"run-{number}"}).status

    with ThreadPoolExecutor(4) as senders:
        return set(senders.map(upload, range(16_000)))


def pile_up_failed_checks(team):
    """These traces lose their files while they're queued, and are then tried again and again. So
    each keeps a place in its team's backlog too."""
    rules = team.save_rules(SMALL_RULES)
    ahead = team.hold_workers()
    others = stored_files("pile_up_failed_checks")

    def upload(number):
        urgent = ["false", "true"][number % 2]
        return send(team.token, "POST", f"{rules}/traces?urgent={urgent}", SMALL_TRACE).status

    with ThreadPoolExecutor(4) as senders:
        statuses = set(senders.map(upload, range(2_000)))

    last = team.upload(rules, SMALL_TRACE, len(SMALL_TRACE))
    for path in stored_files("pile_up_failed_checks") - others:
        path.unlink()
    team.delete(ahead)
    assert team.failed_report(last)["verdict"] == "waiting"
    return statuses


def another_team_goes_on_working(pile_up):
    server = start(STET_MEMORY=MEMORY, DATA=pile_up.__name__)
    try:
        red, blue = Team("red"), Team("blue")
        statuses = pile_up(red)
        rules = blue.save_rules(SMALL_RULES)
        for _ in range(100):
            trace = blue.upload(rules, SMALL_TRACE, len(SMALL_TRACE))
            assert blue.report(trace)["verdict"] == "clean"

        assert statuses in ({201}, {202}), f"a team that's within its quotas got {statuses}"
    finally:
        server.kill()
        server.wait()


for pile_up in [pile_up_reports, pile_up_rule_sets, pile_up_traces, pile_up_failed_checks]:
    another_team_goes_on_working(pile_up)
