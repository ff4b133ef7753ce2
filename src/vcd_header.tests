import ./vcd_tokens { Damaged }

fn header_of(dump: Str) -> Header {
  var tokens = Tokens(dump.bytes)
  read(edit tokens)
}

fn problem_in(dump: Str) -> Text {
  _ = header_of(dump) catch Damaged(damage) { return "{damage.line}: {damage.message}" }
  "none"
}

test "variables are named by their scopes" {
  header = header_of("""
    META samplerate: 16000000
    $date today $end
    $comment a $var in a comment $end
    $timescale
      62.5 ns
    $end
    $scope module board $end $scope module port $end
    $var wire 8 $ data [7:0] $end
    $upscope $end
    $var wire 1 # Channel 0 $end
    $upscope $end
    $var real 64 ! volts $end
    $enddefinitions $end
    """)
  expect header.scale == 62_500_000
  expect header.variables == [
    Variable { path: "board.port.data[7:0]", code: "$", width: 8, has_levels: true },
    Variable { path: "board.Channel_0", code: "#", width: 1, has_levels: true },
    Variable { path: "volts", code: "!", width: 1, has_levels: false },
  ]
}

expect header_of("\u{feff}$timescale 100s $end\r\n$enddefinitions $end").scale == 10.pow(17)

expect problem_in("$comment uses $dumpoff $end $timescale 1s $end $enddefinitions $end") == "none"

test "a scale is any whole number of femtoseconds below 2^63" (scale: Scale) {
  expect header_of("$timescale {scale}fs $end $enddefinitions $end").scale == scale
}

test "an analog value, a string or an event has no levels" {
  kind = each("real", "realtime", "shortreal", "string", "event")
  header = header_of("$timescale 1s $end $var {kind} 1 ! led $end $enddefinitions $end")
  expect not header.variables[0].has_levels
}

fn path_of(name: Str) -> Text {
  header_of("$timescale 1s $end $var wire 2 ! {name} $end $enddefinitions $end").variables[0].path
}

expect path_of("enable_[1:0]") == "enable_[1:0]"

test "a name keeps each of its characters, wherever its bit numbers stand" {
  name = List.filled_by(each(1..=3), _ => each("a", "_", ".", "[0]", "$", "é")).join("")
  expect path_of(name) == name
  expect path_of("{name}{each("", " ")}[1:0]") == "{name}[1:0]"
  expect path_of("pin a{name}") == "pin_a{name}"
}

test "500 bytes of scopes are kept whole" {
  scopes = "$scope module unit $end ".repeat(100)
  header = header_of("$timescale 1s $end {scopes} $var wire 1 ! led $end $enddefinitions $end")
  expect header.variables[0].path == "{"unit.".repeat(100)}led"
}

test "a very long path keeps only its inner scopes" {
  scopes = "$scope module unit $end ".repeat(1000)
  header = header_of("$timescale 1s $end {scopes} $var wire 1 ! led $end $enddefinitions $end")
  expect header.variables[0].path == "…{"unit.".repeat(100)}led"
}

test problem_in {
  ""                                         => "1: this isn't a value change dump"
  "time,led\n0,1\n"                          => "2: this isn't a value change dump"
  "$enddefinitions $end"                     => "1: there's no $timescale, so the times have no unit"
  "$timescale 1ns $end"                      => "1: the file ends before $enddefinitions"
  "$timescale 0ns $end"                      => "1: expected a $timescale such as 10 ns"
  "$timescale 0.5fs $end"                    => "1: expected a $timescale such as 10 ns"
  "$timescale 9224s $end"                    => "1: expected a $timescale such as 10 ns"
  "$timescale 1 0ns $end"                    => "1: expected a $timescale such as 10 ns"
  "$timescale 1ns $end\n$timescale 1us $end" => "2: there's a second $timescale"
  "\n$comment never\nends"                   => "2: '$comment' has no $end"
  "$var wire 1 ! a\n$upscope $end"           => "1: '$var' has no $end"
  "$scope module a\n$scope module b $end"    => "1: '$scope' has no $end"
  "$upscope\n$upscope $end"                  => "1: '$upscope' has no $end"
  "$enddefinitions\n#0 0! $end"              => "1: '$enddefinitions' has no $end"
  "$dumpvars 0! $end"                        => "1: '$dumpvars' comes before $enddefinitions"
  "$upscope $end"                            => "1: this $upscope has no $scope"
  "$scope $end"                              => "1: a $scope needs a kind and a name"
  "$var wire 1 ! $end"                       => "1: a $var needs a kind, a width, a code and a name"
  "$var wire 0 ! a $end"                     => "1: a $var needs a kind, a width, a code and a name"
  "$date $end\n#0"                           => "2: expected a declaration or $enddefinitions, but found '#0'"
}
