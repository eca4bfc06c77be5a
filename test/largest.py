#!/usr/bin/env python3
"""Runs the built server at its largest sizes, through a kill, and beside another team's flood."""
import sys
from concurrent.futures import ThreadPoolExecutor

sys.dont_write_bytecode = True
from client import Team, call, send, start

MAX_TRACE_BYTES = 1 << 30


def violations(report):
    return [(rule["kind"], rule["first_violation"])
            for rule in report["rules"] if rule["first_violation"] is not None]


# In a long trace, the reset is held for 1,024 cycles, and o0 stirs in a second one at the very end.
OUTPUTS = [f"o{i}" for i in range(58)]
LONG_RULES = [{"signal": "rst", "active": "high", "min_hold": 1024,
               "quiet": [{"signal": name} for name in OUTPUTS]}]


def long_trace(size):
    """Yields a file of exactly `size` bytes, a multiple of 128 KiB, in rows of 128 bytes."""
    yield ",".join(["cycle", "rst", *OUTPUTS]).encode().ljust(1024 * 128 - 1) + b"\n"
    cycles = size // 128 - 1024
    for first in range(0, cycles, 1024):
        row = b"%9d," + (b"1" if first == 0 else b"0") + b",0" * 58 + b"\n"
        rows = [row % cycle for cycle in range(first, first + 1024)]
        if first + 1024 == cycles:
            rows[-1] = rows[-1].replace(b",0,0", b",1,1", 1)
        yield b"".join(rows)


def the_largest_rule_set_is_checked(team):
    lines = [f"r{i}_".ljust(200, "n") for i in range(256)]
    resets = [{"signal": line, "active": "high", "min_hold": 2, "after": lines[max(i - 18, 0):i]}
              for i, line in enumerate(lines)]
    resets[0]["quiet"] = [{"signal": line} for line in lines[:51]]
    rules = team.save_rules(resets)
    assert len(call(team.token, "GET", rules)["resets"]) == 256

    # Every line deasserts at once and too soon, so all but the 256 deassertion rules fail.
    file = f"cycle,{','.join(lines)}\n0{',1' * 256}\n1{',0' * 256}\n".encode()
    trace = team.upload(rules, file, len(file))
    report = team.report(trace)
    assert len(report["rules"]) == 5000 and len(violations(report)) == 4744
    sheet = send(team.token, "GET", f"{trace}/violations.csv").read()
    assert len(sheet.splitlines()) == 1 + 4744


def the_widest_trace_is_checked(team):
    """Its signals come after a million other columns, and its one row has no line ending."""
    outputs = [f"o{i}" for i in range(4998)]
    rules = team.save_rules([{"signal": "rst", "active": "high", "min_hold": 1,
                              "quiet": [{"signal": name} for name in outputs]}])
    unused = "," * 1_000_000
    file = f"cycle{unused}rst,{','.join(outputs)}\n7{unused}1{',0' * 4997},1".encode()
    report = team.report(team.upload(rules, file, len(file)))
    assert violations(report) == [("deassert", 7), ("quiet", 7)]


def check_an_urgent_trace(team):
    rules = team.save_rules([{"signal": "rst", "active": "high", "min_hold": 1}])
    file = b"cycle,rst\n0,1\n1,0\n"
    assert team.report(team.upload(rules, file, len(file)))["verdict"] == "clean"


def a_flood_does_not_stall_an_urgent_trace(flooder, other):
    size = 64 << 20
    file = b"".join(long_trace(size))
    rules = flooder.save_rules(LONG_RULES)
    with ThreadPoolExecutor(12) as senders:
        flood = list(senders.map(lambda _: flooder.upload(rules, file, size), range(12)))

    check_an_urgent_trace(other)
    assert flooder.waiting() > 0, "the urgent trace was checked after the whole flood"
    assert all(flooder.report(trace)["verdict"] == "violated" for trace in flood)


# A cycle takes long to check against these.
DENSE_LINES = [f"r{i}" for i in range(70)]
DENSE_RULES = [{"signal": line, "active": "high", "min_hold": 1, "after": DENSE_LINES[:i],
                "quiet": [{"signal": output, "level": "high"} for output in DENSE_LINES[:34]]}
               for i, line in enumerate(DENSE_LINES)]


def dense_trace(cycles):
    header = f"cycle,{','.join(DENSE_LINES)}\n".encode()
    return header + b"".join(b"%d%s\n" % (cycle, b",1" * 70) for cycle in range(cycles))


def deleted_traces_give_up_their_workers(team, other):
    """The other team's check is half as long as the deleted ones, and serves as a clock."""
    rules, file, half = team.save_rules(DENSE_RULES), dense_trace(400_000), dense_trace(200_000)
    mistakes = [team.upload(rules, file, len(file)) for _ in range(2)]
    clock = other.upload(other.save_rules(DENSE_RULES), half, len(half))
    for trace in mistakes:
        assert send(team.token, "DELETE", trace).status == 204

    check_an_urgent_trace(team)
    assert other.waiting() == 1, "the urgent trace waited for checks of deleted ones"
    assert other.report(clock)["verdict"] == "violated"


def long_checks_do_not_stall_an_urgent_trace(flooder, other):
    """Each of the flood's checks computes for many seconds. They're left running."""
    rules, file = flooder.save_rules(DENSE_RULES), dense_trace(400_000)
    with ThreadPoolExecutor(12) as senders:
        list(senders.map(lambda _: flooder.upload(rules, file, len(file)), range(12)))

    check_an_urgent_trace(other)
    assert flooder.waiting() == 12, "the urgent trace waited for one of the flood's checks"


def main():
    server = start()
    try:
        red, blue = Team("red"), Team("blue")
        the_largest_rule_set_is_checked(red)
        the_widest_trace_is_checked(red)
        a_flood_does_not_stall_an_urgent_trace(red, blue)
        deleted_traces_give_up_their_workers(red, blue)

        # The largest trace is accepted, and its check is cut short by a kill.
        rules = red.save_rules(LONG_RULES)
        too_large = {"content-length": str(MAX_TRACE_BYTES + 1)}
        assert send(red.token, "POST", f"{rules}/traces", None, too_large).status == 413
        trace = red.upload(rules, long_trace(MAX_TRACE_BYTES), MAX_TRACE_BYTES)
        server.kill()
        server.wait()
        server = start()
        last = MAX_TRACE_BYTES // 128 - 1025
        assert violations(red.report(trace)) == [("deassert", last), ("quiet", last)]

        download = send(red.token, "GET", f"{trace}/file")
        assert sum(map(len, iter(lambda: download.read(1 << 20), b""))) == MAX_TRACE_BYTES

        long_checks_do_not_stall_an_urgent_trace(red, blue)
        server.terminate()
        assert server.wait(40) == 0, "the server didn't stop cleanly"
    finally:
        server.kill()


main()
