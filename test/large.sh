#!/bin/sh
# Marks a minute of 20 kHz PWM, which is 2.4 million changes, with one bad pulse near its end.
set -eu

printf 'signal pwm\nwidth pwm high 10us to 11us\nperiod pwm rising 50us to 50us\n' > lab
awk 'BEGIN {
  print "$timescale 1us $end $var wire 1 ! pwm $end $enddefinitions $end #0 0!"
  for (i = 1; i <= 1200000; i++) printf "#%d\n1!\n#%d\n0!\n", i * 50, i * 50 + (i == 1100000 ? 12 : 10)
}' > pwm.vcd

code=0
"$PROGRAM" lab pwm.vcd > out || code=$?
cat out
[ "$code" = 1 ]
grep -qF 'Measured 1,200,000 pulses, from 10us to 12us.' out
grep -qF 'Failure at 55s: a pulse of 12us is 1us too long.' out
grep -qF 'PASS  pwm rises every 50us to 50us' out
grep -qx '#55000012' excerpt.vcd
[ "$(wc -c < excerpt.vcd)" -lt 1000 ]

# An output that answers 300,000 presses, then answers one too soon and chatters.
printf 'signal key\nsignal led\ndelay key falling led rising 1us to 10ms\n' > lab
awk 'BEGIN {
  print "$timescale 1us $end $var wire 1 k key $end $var wire 1 l led $end $enddefinitions $end #0 1k 0l"
  for (i = 1; i <= 300000; i++) printf "#%d 0k #%d 1l #%d 1k 0l\n", i * 10, i * 10 + 2, i * 10 + 5
  print "#4000000 0k 1l"
  for (i = 1; i <= 10000; i++) printf "#%d %dl\n", 4000000 + i, (i + 1) % 2
}' > keys.vcd

code=0
"$PROGRAM" lab keys.vcd > out || code=$?
cat out
[ "$code" = 1 ]
grep -qF 'Measured 300,001 delays, from 0s to 2us.' out
grep -qF 'Failure at 4s: a delay of 0s is 1us too short.' out
[ "$(tail -n 2 excerpt.vcd | head -n 1)" = '#4000100' ]
[ "$(wc -l < excerpt.vcd)" -eq 213 ]
