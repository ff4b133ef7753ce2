test parse {
  "1s"        => 1_000_000_000_000_000
  "1ms"       => 1_000_000_000_000
  "1us"       => 1_000_000_000
  "1µs"       => 1_000_000_000
  "62.5ns"    => 62_500_000
  "0.001ps"   => 1
  "007.000fs" => 7
  "0s"        => 0
  "0.5fs"     => none
  "5"         => none
  "ms"        => none
  "-5ms"      => none
  "5.ms"      => none
  ".5ms"      => none
  "1.2.3ms"   => none
  "1e3ms"     => none
  "5Ms"       => none
  ""          => none
}

expect parse("9".repeat(23) + "s") is none
expect parse("9".repeat(60) + "fs") is none

test show {
  0                         => "0s"
  999                       => "999fs"
  1000                      => "1ps"
  62_500_000                => "62.5ns"
  105_000_000_000_001       => "105.000000000001ms"
  3_600_000_000_000_000_000 => "3600s"
}

expect show_whole(62_500_000) == "62500 ps"
expect show_whole(10.pow(17)) == "100 s"

test "a time that's shown reads back the same" (ticks: Ticks, scale: Scale) {
  time = length(ticks, scale)
  expect parse(show(time)) == time
}

test "limits between two ticks are drawn inward" {
  limits = Limits { shortest: 95, longest: 125 }
  expect limits.in_ticks(1) == TickLimits { fewest: 95, most: 125 }
  expect limits.in_ticks(10) == TickLimits { fewest: 10, most: 12 }
  expect limits.in_ticks(70) == TickLimits { fewest: 2, most: 1 }
}
