#!/usr/bin/env python3
"""Runs dumps of the largest size through the built server, which is given little memory."""
import sys

sys.dont_write_bytecode = True
from client import Team, send, start
from dump_maker import BLOCK_CYCLES, Dump, clock_blocks, header

# That's less than it would take to keep a time for each cycle, or each code that's declared.
MEMORY = "96M"

# At the very end, there's a second reset in which the last output stirs.
LAST_TIME = (1 << 63) - 1
LATE_RESET = b"#%d 0! 1r 1p #%d 1!" % (LAST_TIME - 1, LAST_TIME)


def a_late_violation_is_found(team, output_count, size):
    outputs = {f"o{i}": "o" for i in range(output_count - 1)} | {"last": "p"}
    rules = team.save_rules([{"signal": "rst", "active": "high", "min_hold": 1,
                              "quiet": [{"signal": name} for name in outputs]}])
    first_reset = header({"rst": "r"} | outputs) + b"0! 1r 0o 0p #1 1! #2 0r\n"
    blocks = clock_blocks(lambda _: b"")
    next(blocks)  # Its times have been used.
    dump = Dump(first_reset, blocks, LATE_RESET, size)
    trace = team.upload(rules, dump, size, "?clock=clk")

    last, time = dump.block_count * BLOCK_CYCLES + 1, f"{LAST_TIME}0 ps"
    assert team.report(trace)["last_cycle"] == last
    sheet = send(team.token, "GET", f"{trace}/violations.csv").read().decode()
    assert sheet.splitlines()[1:] == [
        f"{last},deassert,rst,,rst is deasserted when the trace ends,{time}",
        f"{last},quiet,rst,last,last is low while rst is asserted,{time}",
    ]


def a_huge_header_is_read(team):
    """It has millions of signals, in scopes that are nested as deeply."""
    rules = team.save_rules([{"signal": "rst", "active": "high", "min_hold": 1}])
    block = b"".join(b"$scope task s $end $var wire 1 @.%d n $end\n" % i for i in range(10_000))
    start = header({"rst": "r"}).replace(b"$enddefinitions $end", b"")
    end = b"$enddefinitions $end 0! 1r 10.0 #1 1! 0r #2 0! #3 1!"
    dump = Dump(start, (block.replace(b"@", b"%d" % i) for i in range(1 << 30)), end, 256 << 20)
    assert team.report(team.upload(rules, dump, dump.size, "?clock=clk"))["verdict"] == "clean"


server = start(STET_MEMORY=MEMORY)
try:
    red = Team("red")
    a_late_violation_is_found(red, output_count=2, size=1 << 30)

    # slow/costliest_dumps.py tries the largest rule sets on a whole GiB.
    a_late_violation_is_found(red, output_count=4998, size=64 << 20)
    a_huge_header_is_read(red)
finally:
    server.kill()
