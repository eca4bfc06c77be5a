#!/usr/bin/env python3
"""Gives the built server little memory, and has one team store more than would fit in it."""
import sys

sys.dont_write_bytecode = True
from client import Team, send, start

MEMORY = "128M"

SMALL_RULES = [{"signal": "rst", "active": "high", "min_hold": 1}]
SMALL_TRACE = b"cycle,rst\n0,1\n1,0\n"


def pile_up_reports(team):
    """Each upload has 340 bytes, and its report has 4,959 rules."""
    lines = [f"r{i}" for i in range(57)]
    quiet = [{"signal": line} for line in lines]
    rules = team.save_rules([
        {"signal": line, "active": "high", "min_hold": 1, "after": lines[:i], "quiet": quiet}
        for i, line in enumerate(lines)])
    file = f"cycle,{','.join(lines)}\n0{',1' * 57}\n".encode()
    return {send(team.token, "POST", f"{rules}/traces", file).status for _ in range(3_000)}


def main():
    server = start(STET_MEMORY=MEMORY)
    try:
        red, blue = Team("red"), Team("blue")
        rules = blue.save_rules(SMALL_RULES)
        statuses = pile_up_reports(red)
        for _ in range(100):
            assert blue.report(blue.upload(rules, SMALL_TRACE, len(SMALL_TRACE)))["verdict"] == "clean"

        assert statuses == {202}, f"a team that's within its quotas got {statuses}"
    finally:
        server.kill()


main()
