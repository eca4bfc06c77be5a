part of trace_file

proof fn one_more_line(lines: [List<u8>], line: [u8]) {
  claim filled(lines + [copy line])
    == filled(lines) + if line.trim().size > 0 { [line.trim()] } else { [] }
}

// A line that's begun in one piece goes on to the next piece's first line ending.
proof fn first_line_ends(begun: [u8], piece: [u8]) {
  require not begun.has('\n')

  spec end = piece.find_or_end('\n')
  claim (begun + piece).parts('\n')
    == [begun + piece[..end]] + if end < piece.size { piece[end + 1..].parts('\n') } else { [] }
}

// More bytes leave a file's whole lines as they were, and go on from its last one.
proof fn lines_go_on(start: [u8], rest: [u8]) {
  decreases start.size

  spec lines = start.parts('\n')
  spec last = lines[lines.size - 1]
  claim (start + rest).parts('\n') == lines[..lines.size - 1] + (last + rest).parts('\n')
  claim not last.has('\n')

  end = start.find_or_end('\n')
  if end < start.size {
    lines_go_on(start[end + 1..], rest)
    prove start + rest == start[..end] + ['\n'] + (start[end + 1..] + rest)
  }
}

proof fn good_lines_start_well(rules: [Rule], lines: [List<u8>], count: Int) {
  require 0 <= count <= lines.size and is_good_start(rules, filled(lines))
  claim is_good_start(rules, filled(lines[..count]))

  prove lines == lines[..count] + lines[count..]
}

// No more bytes can make up for a line that's too long, or for a whole line that's wrong.
proof fn a_bad_line_is_final(rules: [Rule], start: [u8], at: Int) {
  spec lines = start.parts('\n')

  require 0 <= at < lines.size

  claim if lines[at].size > max_line_bytes { is_hopeless(rules, start) }
  claim if at < lines.size - 1 and not is_good_start(rules, filled(lines[..at + 1])) {
    is_hopeless(rules, start)
  }

  prove every rest: List<u8> {
    if is_readable(rules, start + rest) {
      lines[at].size <= max_line_bytes
        and (at == lines.size - 1 or is_good_start(rules, filled(lines[..at + 1])))
    }
  } by {
    lines_go_on(start, rest)
    good_lines_start_well(rules, (start + rest).parts('\n'), at + 1)
  }
}

proof fn samples_agree(body: Body, file: [u8], rule: Rule) {
  spec lines = lines_of(file)

  require lines.size >= 2
    and body.lines == lines[1..]
    and body.checker.signals == signals_of(lines[0])
  require body.checker.rules().has(rule)

  claim body.checker.samples_for(rule) == samples_in(file, rule)
}
