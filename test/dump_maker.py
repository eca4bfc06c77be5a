"""Makes large VCD dumps, for the scripts that try the built server's limits."""
import itertools

MAX_TRACE_BYTES = 1 << 30
BLOCK_CYCLES = 781 * 64  # Two times for each of these fit in five digits.


def header(codes):
    """Declares a clock, clk, whose code is !, and a bit for each name in `codes`."""
    declared = "".join(f"$var wire 1 {code} {name} $end\n" for name, code in codes.items())
    return f"$timescale 10 ps $end $var wire 1 ! clk $end\n{declared}$enddefinitions $end\n".encode()


def clock_blocks(changes):
    """Yields blocks of cycles, with as few bytes as can be. `changes` gives what comes before each."""
    block = b"".join(b"#@%05d 0!%s #@%05d 1!\n" % (2 * cycle, changes(cycle), 2 * cycle + 1)
                     for cycle in range(BLOCK_CYCLES))
    for number in itertools.count():
        yield block.replace(b"@", b"%d" % number)


class Dump:
    """A file of exactly `size` bytes: `start`, as many blocks as fit, blank lines, and `end`."""

    def __init__(self, start, blocks, end, size=MAX_TRACE_BYTES):
        self.start, self.blocks, self.end, self.size = start, blocks, end, size
        self.block_count = 0

    def __iter__(self):
        yield self.start
        room = self.size - len(self.start) - len(self.end)
        for block in self.blocks:
            if len(block) > room:
                break
            room -= len(block)
            self.block_count += 1
            yield block
        yield b"\n" * room + self.end
