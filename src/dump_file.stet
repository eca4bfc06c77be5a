// Reads a VCD dump (IEEE 1364) in pieces of any size, and checks it:
//
//     $scope module tb $end $var wire 1 ! clk $end $var wire 4 # tx [3:0] $end $upscope $end
//     $enddefinitions $end
//     #0 0! b0 #
//     #5 1!
import ./checker { Findings }
import ./dump_changes { Changes }
import ./dump_header { Header }
import ./dump_problem { Problem, Unreadable }
import ./rule { Rule }
import ./trace_file { max_line_bytes, signals_named_by }

type Stage = header(Header) | changes(Changes)

// Its methods take the reader, so one that has failed is gone.
pub type Reader {
  rules: List<Rule>,
  signals: List<Text>,  // the clock, and then those that the rules name
  full_names: List<Text>,
  stage: Stage,
  line_number: Size = 1,
  last_filled_line: Size = 1,
  unfinished_line: List<u8> = [],
}

pub fn Reader.new(take rules: List<Rule>, clock: Str, scope: Str?) -> Reader {
  signals: List<Text> = [clock] + signals_named_by(rules).keys()
  prefix = if scope is some(name) { "{name}." } else { "" }
  full_names = signals.map(signal => "{prefix}{signal}")
  Reader { rules, signals, stage: :header(Header(full_names)), full_names }
}

pub fn Reader.after(take self, piece: [u8]) -> Reader {
  var rest = piece
  loop {
    end = rest.find_or_end('\n')
    if @unfinished_line.size + end > max_line_bytes {
      fail Unreadable { line: @line_number, problem: :line_too_long }
    }

    if end == rest.size { break }
    if @unfinished_line.is_empty() {
      @add_line(rest[..end])
    } else {
      @add_line(replace(edit @unfinished_line, []) + rest[..end])
    }

    rest = rest[end + 1..]
  }

  @unfinished_line.extend(rest)
  self
}

// The last line doesn't need a line ending.
pub fn Reader.finish(take self) -> Findings {
  @add_line(replace(edit @unfinished_line, []))
  :changes(changes) = @stage else fail @unreadable(:cut_short("its header"))
  changes.finish() catch problem { fail @unreadable(problem) }
}

fn Reader.add_line(edit self, line: [u8]) {
  for word in line.words() {
    @last_filled_line = @line_number
    @add_word(word) catch problem { fail @unreadable(problem) }
  }

  @line_number += 1
}

fn Reader.add_word(edit self, word: [u8]) {
  match edit @stage {
    :header(header) => if header.add(word) is some(definitions) {
      @stage = :changes(Changes(@rules, @signals, @full_names, definitions) catch _ {
        panic("`signals` has all that the rules name")
      })
    }
    :changes(changes) => changes.add(word)
  }
}

fn Reader.unreadable(self, take problem: Problem) -> Unreadable {
  Unreadable { line: @last_filled_line, problem }
}
