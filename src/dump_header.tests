// `text` comes after the declaration of a clock, clk, and is followed by the header's end.
fn read_header(text: Str, names: [Text] = []) -> Definitions {
  var header = Header(["clk"] + names)
  for word in "$var wire 1 ! clk $end {text} $enddefinitions $end".words() {
    if header.add(word) is some(definitions) { return definitions }
  }

  panic("the header never ended")
}

fn code_of(name: Str, text: Str) -> Text {
  watched = read_header(text, [name]).watched.entry_list()
  watched[watched.size - 1].key.utf8_lossy()
}

test "a full name is a signal's scopes and its own name, joined by dots" {
  text = """
    $scope module tb $end $var wire 1 a tx $end
      $scope module dut $end $var wire 1 b tx $end $upscope $end
      $scope begin lane[1:0] $end $var wire 1 c tx $end $upscope $end
      $var wire 1 d rx $end
    $upscope $end $var wire 1 e tx $end
    $scope module tb $end $var wire 1 f late $end $var wire 1 a tx $end
    """
  names = ["tb.tx", "tb.dut.tx", "tb.lane[1:0].tx", "tb.rx", "tx", "tb.late"]
  expect names.map(name => code_of(name, text)) == ["a", "b", "c", "d", "e", "f"]
  expect code_of("dut.tx", text) fails :missing_signal("dut.tx")
}

test "a final range is dropped, and a single index stays" {
  (written, name): (Text, Text) = each(
    ("tx [7:0]", "tx"),
    ("tx[7:0]", "tx"),
    ("tx [ -1 : -8 ]", "tx"),
    ("tx [3]", "tx[3]"),
    ("tx[3]", "tx[3]"),
    ("tx[3] [7:0]", "tx[3]"),
    ("tx [1:0] [3]", "tx[1:0][3]"),
  )

  expect code_of(name, "$var wire 8 # {written} $end") == "#"
}

test "names that share a code share a wire" {
  text = "$var wire 1 $ a $end $var reg 1 ! b $end $var wire 1 $ c $end $var wire 1 $end d $end"
  expect read_header(text, ["a", "b", "c", "d", "clk"]).wires == [0, 1, 0, 1, 4, 0]
}

test "other signals and sections are ignored, but their codes are known" {
  text = """
    $date today $end $comment $var wire 1 c clk $end $attrbegin misc 02 STD_LOGIC 1028 $end
    $var real 64 r gain $end $var string 0 long-code state $end $var wire 1 g gain $end
    """
  codes = read_header(text).codes
  expect ["!", "r", "long-code", "g"].all(code => codes.may_have(code))
  expect not ["c", "!!", "long-cod"].any(code => codes.may_have(code))
}

test "a wanted signal has to be made of bits, and have one code and one width" {
  kind = each("real 64", "realtime 64", "string 1", "event 1", "wire 0")
  expect code_of("tx", "$var {kind} # tx $end") fails :not_bits("tx")
  expect code_of("tx", "$var integer 32 # tx $end") == "#"

  low = "$var wire 4 # tx [3:0] $end"
  expect code_of("tx", "{low} $var wire 4 % tx [7:4] $end") fails :two_codes("tx")
  expect code_of("tx", "{low} $var wire 2 # tx $end") fails :two_widths("tx")
  expect code_of("tx", "$var wire 2 ! tx $end") fails :two_widths("tx")
}

test "a malformed declaration is refused" {
  text = each(
    "$var wire 1 # $end",
    "$var wire one # tx $end",
    "$var wire 1 # tx $var wire 1 % rx $end",
    "$var wire 2 # tx [1:0] $var wire 2 % rx [1:0] $end",
    "$var wire 1 # tx{" [0]".repeat(13)} $end",
    "$scope tb $end",
    "$upscope $end",
    "$timescale 3 ns $end",
    "$timescale 1 0 ns $end",
    "$timescale 1 $end",
    "$enddefinitions #0 $end",
  )

  expect read_header(text) fails :bad_declaration(keyword) and text.starts_with(keyword)
  expect read_header(each("#0", "$end", "$dumpvars 0! $end")) fails :not_a_declaration
  expect read_header("$timescale 1ns $end $timescale 1ps $end") fails :second_timescale
}

fn shown(time: Time, timescale: Str) -> Text { time_text(time, read_header(timescale).timescale) }

test shown {
  15, ""                     => "15"
  15, "$timescale 1 s $end"  => "15 s"
  15, "$timescale 10ps $end" => "150 ps"
  9223372036854775807, "$timescale\n100 fs\n$end" => "922337203685477580700 fs"
}
