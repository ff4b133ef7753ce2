import ./vcd_tokens { Tokens }

const declarations = """
  $timescale 1ms $end
  $scope module board $end
  $var wire 1 a LED $end $var wire 1 b D0 $end $var wire 1 c clock $end $var real 64 d volts $end
  $var wire 8 e PORTB $end $var wire 4 f up [4:7] $end $var wire 4 g down [7:4] $end
  $var wire 1 h split [0] $end $var wire 1 i split [1] $end
  $var wire 1 k key $end $var wire 2 k echo $end $var wire 2 m odd [7:0] $end
  $var event 1 n tick $end
  $scope generate lane[1] $end $var wire 2 o pins [3:2] $end $upscope $end
  $scope module timer $end $var wire 1 a led $end $var wire 1 j clock $end $upscope $end
  $upscope $end $enddefinitions $end
  """

// Commas separate signals, and spaces one signal's names.
fn matched(signals: Str) -> Text {
  var tokens = Tokens(declarations.bytes)
  listed = signals.split(',').map(signal => {
    names = signal.words().map(name => copy name)
    Signal { name: names[0], other_names: names[1..] }
  })

  match_signals(listed, vcd_header.read(edit tokens).variables)
    .map(each => match each {
      :found(found) => "{found.path} {found.pin.code}{found.pin.bit}"
      :missing => "missing"
      :ambiguous(paths) => paths.join(" or ")
      :not_a_pin(path) => "{path} isn't a pin"
      :shared(path) => "{path} is shared"
    })
    .join(", ")
}

test matched {
  "led"                          => "board.LED a0"
  "ed"                           => "missing"
  "lamp D0"                      => "board.D0 b0"
  "led D0"                       => "board.LED a0"
  "clock D0"                     => "board.clock or board.timer.clock"
  "timer.clock, board.clock"     => "board.timer.clock j0, board.clock c0"
  "volts"                        => "board.volts isn't a pin"
  "portb"                        => "board.PORTB isn't a pin"
  "portb[0], portb[7], portb[8]" => "board.PORTB[0] e0, board.PORTB[7] e7, missing"
  "up[4], down[4], up[3]"        => "board.up[4] f3, board.down[4] g0, missing"
  "split[1]"                     => "board.split[1] i0"
  "split"                        => "board.split[0] or board.split[1]"
  "key, echo[0], echo[1]"        => "board.key is shared, board.echo[0] is shared, board.echo[1] k1"
  "odd[7]"                       => "missing"
  "pins[3], lane[1].pins[2]"     => "board.lane[1].pins[3] o1, board.lane[1].pins[2] o0"
  "tick"                         => "board.tick isn't a pin"
  "volts D0"                     => "board.D0 b0"
  "portb tick lamp D0"           => "board.D0 b0"
  "lamp volts portb bulb"        => "board.volts isn't a pin"
  "volts clock D0"               => "board.clock or board.timer.clock"
  "up[7], down[7], up[8]"        => "board.up[7] f0, board.down[7] g3, missing"
  "led, D0, timer.led"           => "board.LED is shared, board.D0 b0, board.timer.led is shared"
}
