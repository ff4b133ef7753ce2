#!/bin/sh
# Marks a minute of 20 kHz PWM, which is 2.4 million changes, with one bad pulse near its end.
set -eu

printf 'signal pwm\nwidth pwm high 10us to 11us\nperiod pwm rising 50us to 50us\n' > lab
awk 'BEGIN {
  print "$timescale 1us $end $var wire 1 ! pwm $end $enddefinitions $end #0 0!"
  for (i = 1; i <= 1200000; i++) printf "#%d\n1!\n#%d\n0!\n", i * 50, i * 50 + (i == 1100000 ? 12 : 10)
}' > pwm.vcd

code=0
"$PROGRAM" lab pwm.vcd > out || code=$?
cat out
[ "$code" = 1 ]
grep -qF 'Measured 1,200,000 pulses, from 10us to 12us.' out
grep -qF 'Failure at 55s: a pulse of 12us is 1us too long.' out
grep -qF 'PASS  pwm rises every 50us to 50us' out
grep -qx '#55000012' excerpt.vcd
[ "$(wc -c < excerpt.vcd)" -lt 1000 ]
