#!/usr/bin/env python3
"""Times the 1 GiB dumps that cost the most to check, each against about 5,000 rules.

Each has to get its verdict within ten minutes, which is a third of a check's limit. After
`stet build`, run this from an empty folder, with PROGRAM set to the built server and PORT to a free
port.
"""
import itertools
import sys
import time
from pathlib import Path

sys.dont_write_bytecode = True
sys.path.insert(0, str(Path(__file__).resolve().parent.parent / "test"))
from client import Team, start
from dump_maker import Dump, clock_blocks, header

OUTPUTS = [f"o{i}" for i in range(4998)]
LINES = [f"r{i}" for i in range(256)]


def line(signal, outputs=(), min_hold=1, after=()):
    return {"signal": signal, "active": "high", "min_hold": min_hold, "after": list(after),
            "quiet": [{"signal": name, "grace": min_hold - 1} for name in outputs]}


def toggle(cycle):
    return b" 0r" if cycle % 2 else b" 1r"


def one_line(start, blocks, min_hold=1, end=b""):
    """Each output has its own code, and starts at the level that `start` gives."""
    values = "".join(f"{start}{name}\n" for name in OUTPUTS).encode()
    declared = header({"rst": "r"} | {name: name for name in OUTPUTS})
    return [line("rst", OUTPUTS, min_hold)], Dump(declared + values + b"1r\n", blocks, end)


def only_the_clock_changes():
    return one_line(0, clock_blocks(lambda _: b""))


def noisy_outputs_are_always_in_their_grace():
    return one_line(1, clock_blocks(lambda cycle: {0: b" 0r", 1: b" 1r"}.get(cycle % 64, b"")), 64)


def dumping_is_turned_off_again_and_again():
    return one_line(0, itertools.repeat(b"$dumpoff $end\n" * 100_000), end=b"0! #1 1!")


def one_time_has_all_the_changes():
    return one_line(0, itertools.repeat(b"1r 0r\n" * 100_000), end=b"0! #1 1!")


def every_line_is_reset_in_every_other_cycle():
    """The first 19 lines go first, once. The others share a code, and come after those."""
    early, late = LINES[:19], LINES[19:]
    resets = [line(name) for name in early] + [line(name, after=early[:18]) for name in late]
    declared = header({name: "e" for name in early} | {name: "r" for name in late})
    blocks = clock_blocks(toggle)
    next(blocks)  # Its times have been used.
    return resets, Dump(declared + b"0! 1e 1r #1 1! #2 0e\n", blocks, b"")


server = start()
try:
    team = Team("red")
    for make, verdict in [
        (only_the_clock_changes, "violated"),
        (noisy_outputs_are_always_in_their_grace, "violated"),
        (dumping_is_turned_off_again_and_again, "violated"),
        (one_time_has_all_the_changes, "violated"),
        (every_line_is_reset_in_every_other_cycle, "clean"),
    ]:
        resets, dump = make()
        trace = team.upload(team.save_rules(resets), dump, dump.size, "?clock=clk")
        began = time.monotonic()
        report = team.report(trace, seconds=600)
        assert report["verdict"] == verdict, (make.__name__, report["verdict"], report.get("problem"))
        print(f"{make.__name__}: {report['last_cycle'] + 1:,} cycles in {time.monotonic() - began:.0f} s",
              flush=True)
        team.delete([trace])
finally:
    server.kill()
