// Reads a VCD dump's header a word at a time, and finds the signals that a check needs. Its memory
// doesn't grow with the number of other signals.
import ./dump_problem { Problem }
import ./sampler { clock }
import ./timed_checker { Time }

pub data Timescale { number: Int, unit: Text }

pub fn time_text(time: Time, timescale: Timescale?) -> Text {
  scale = timescale else return "{time}"
  "{i128(time) * scale.number} {scale.unit}"
}

const code_slots = 16_777_213  // the largest prime below 2^24

// The identifier codes that have been declared, in at most 2 MiB. Each code of up to three
// characters has its own slot, but a longer one shares, and so may seem to be here when it isn't.
pub type Codes { slots: List<u8> = [] }

fn slot_of(code: [u8]) -> Size {
  var slot = 0
  for byte in code { slot = (slot * 256 + byte) % code_slots }
  slot
}

fn Codes.add(edit self, code: [u8]) {
  slot = slot_of(code)
  @slots.grow_to(slot / 8 + 1, 0)
  @slots[slot / 8] |= u8(1) << (slot % 8)
}

pub fn Codes.may_have(self, code: [u8]) -> Bool {
  slot = slot_of(code)
  @slots.get(slot / 8) is some(byte) and ((byte >> (slot % 8)) & 1) == 1
}

// A code that the check needs. `name` is one of the full names that share it.
pub data Watched { wire: Size, width: Int, name: Text }

pub data Definitions {
  wires: List<Size>,  // for each name that was wanted
  watched: Map<List<u8>, Watched>,
  codes: Codes,
  timescale: Timescale?,
}

// A section such as $comment, $date or a simulator's own is `skipped`.
type Section = timescale | scope | upscope | variable | enddefinitions | skipped

table keyword_of(section: Section) -> Str {
  :timescale      => "$timescale"
  :scope          => "$scope"
  :upscope        => "$upscope"
  :variable       => "$var"
  :enddefinitions => "$enddefinitions"
  :skipped        => "$comment"
}

// The longest declaration in the standard has nine: `wire 8 ! tx [ 7 : 0 ]`.
const max_words = 16

data Declaration { code: List<u8>, width: Int }

pub type Header {
  names: List<Text>,
  found: Map<List<u8>, Declaration?>,  // by full name
  longest_name: Size,
  section: Section? = none,
  words: List<List<u8>> = [],     // the open section's
  path: List<u8> = [],            // the open scopes, each with a dot after it
  scope_starts: List<Size> = [],  // where in `path` each of those begins
  deeper_scopes: Size = 0,        // open scopes that are too deep to hold a wanted name
  codes: Codes = Codes {},
  timescale: Timescale? = none,
}

// `names` has the full names that are wanted, and the clock's is the first.
pub fn Header.new(names: [Text]) -> Header {
  var found = Map<List<u8>, Declaration?>(), longest_name: Size = 0
  for name in names {
    found[name.bytes] = none
    longest_name = max(longest_name, name.size)
  }

  Header { names, found, longest_name }
}

// Returns none until the header's last word.
pub fn Header.add(edit self, word: [u8]) -> Definitions? {
  section = @section else {
    @section = section_begun_by(word)
    return none
  }

  is_code = section is :variable and @words.size == 2  // A code may be any word, even $end.
  if word != "$end" or is_code {
    if @words.size == max_words { fail malformed(section) }
    if section is not :skipped { @words.push(word) }
    return none
  }

  words = replace(edit @words, [])
  @section = none
  match section {
    :timescale => @set_timescale(words)
    :scope => @enter_scope(words)
    :upscope => @leave_scope(words)
    :variable => @declare(words)
    :enddefinitions => return if words.is_empty() {
      @definitions()
    } else {
      fail malformed(section)
    }
    :skipped => {}
  }

  none
}

fn malformed(section: Section) -> Problem { :bad_declaration(keyword_of(section)) }

fn section_begun_by(word: [u8]) -> Section {
  if not word.starts_with("$") or word == "$end" or word.starts_with("$dump") {
    fail Problem.not_a_declaration
  }

  Section.all.first_where(section => keyword_of(section) == word) else :skipped
}

fn Header.set_timescale(edit self, words: [List<u8>]) {
  if @timescale is not none { fail Problem.second_timescale }
  written = words.join(" ")
  for number in [1, 10, 100] {
    for unit in ["s", "ms", "us", "ns", "ps", "fs"] {
      if written == "{number}{unit}" or written == "{number} {unit}" {
        @timescale = Timescale { number, unit }
      }
    }
  }

  if @timescale is none { fail malformed(:timescale) }
}

fn Header.enter_scope(edit self, words: [List<u8>]) {
  [_kind, name] = words else fail malformed(:scope)
  if @deeper_scopes > 0 or @path.size + name.size >= @longest_name {
    @deeper_scopes += 1
  } else {
    @scope_starts.push(@path.size)
    @path.extend(name)
    @path.push('.')
  }
}

fn Header.leave_scope(edit self, words: [List<u8>]) {
  if not words.is_empty() { fail malformed(:upscope) }
  if @deeper_scopes > 0 {
    @deeper_scopes -= 1
  } else {
    @path.truncate(@scope_starts.pop() else fail malformed(:upscope))
  }
}

const kinds_without_bits: List<Text> = [
  "event", "port", "real", "real_parameter", "realtime", "shortreal", "string",
]

fn Header.declare(edit self, words: [List<u8>]) {
  [kind, size, code, identifier, ..] = words else fail malformed(:variable)
  width = size.parse_digits(10) else fail malformed(:variable)
  indexes = words[4..].join("")
  if not (indexes.is_empty() or are_indexes(indexes)) { fail malformed(:variable) }
  @codes.add(code)
  if @deeper_scopes > 0 { return }

  name = concat([@path, without_range(identifier + indexes)])
  edit found = @found.get(name) else return
  if width == 0 or kinds_without_bits.any(each => each == kind) {
    fail Problem.not_bits(name.utf8_lossy())
  }

  if found is some(earlier) {
    if earlier.code != code { fail Problem.two_codes(name.utf8_lossy()) }
    if earlier.width != width { fail Problem.two_widths(name.utf8_lossy()) }
  }

  found = Declaration { code, width }
}

// A $ would be the next declaration's keyword, after a missing $end.
fn are_indexes(text: [u8]) -> Bool {
  text.starts_with("[") and text.ends_with("]") and not text.has('$')
}

fn without_range(name: [u8]) -> [u8] {
  (before, brackets) = name.cut_last('[')
  if brackets is some(range) and range.ends_with("]") and range.has(':') { before } else { name }
}

fn Header.definitions(self) -> Definitions {
  var wires = List<Size>(), watched = Map<List<u8>, Watched>()
  for at, name in @names {
    some(some(declared)) = @found.get(name.bytes) else fail Problem.missing_signal(name)
    if at == clock and declared.width > 1 { fail Problem.wide_clock(name) }
    first = watched.get_or_insert(declared.code, Watched { wire: at, width: declared.width, name })
    if first.width != declared.width { fail Problem.two_widths(name) }
    wires.push(first.wire)
  }

  Definitions { wires, watched, codes: @codes, timescale: @timescale }
}
