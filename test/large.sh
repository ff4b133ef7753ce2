#!/bin/sh
# Marks a minute of 20 kHz PWM, which is 2.4 million changes, with one bad pulse near its end.
set -eu

printf 'signal pwm\nwidth pwm high 10us to 11us\nperiod pwm rising 50us to 50us\n' > lab
awk 'BEGIN {
  print "$timescale 1us $end $var wire 1 ! pwm $end $enddefinitions $end #0 0!"
  for (i = 1; i <= 1200000; i++) printf "#%d\n1!\n#%d\n0!\n", i * 50, i * 50 + (i == 1100000 ? 12 : 10)
}' > pwm.vcd

code=0
"$PROGRAM" lab pwm.vcd > out || code=$?
cat out
[ "$code" = 1 ]
grep -qF 'Measured 1,200,000 pulses, from 10us to 12us.' out
grep -qF 'Failure at 55s: a pulse of 12us is 1us too long.' out
grep -qF 'PASS  pwm rises every 50us to 50us' out
grep -qx '#55000012' excerpt.vcd
[ "$(wc -c < excerpt.vcd)" -lt 1000 ]

# An output that answers 300,000 presses, then answers one too soon and chatters.
printf 'signal key\nsignal led\ndelay key falling led rising 1us to 10ms\n' > lab
awk 'BEGIN {
  print "$timescale 1us $end $var wire 1 k key $end $var wire 1 l led $end $enddefinitions $end #0 1k 0l"
  for (i = 1; i <= 300000; i++) printf "#%d 0k #%d 1l #%d 1k 0l\n", i * 10, i * 10 + 2, i * 10 + 5
  print "#4000000 0k 1l"
  for (i = 1; i <= 10000; i++) printf "#%d %dl\n", 4000000 + i, (i + 1) % 2
}' > keys.vcd

code=0
"$PROGRAM" lab keys.vcd > out || code=$?
cat out
[ "$code" = 1 ]
grep -qF 'Measured 300,001 delays, from 0s to 2us.' out
grep -qF 'Failure at 4s: a delay of 0s is 1us too short.' out
[ "$(tail -n 2 excerpt.vcd | head -n 1)" = '#4000100' ]
[ "$(wc -l < excerpt.vcd)" -eq 213 ]

# A doorbell that's pressed a million times, which is ten million changes. It sticks on at the end.
cat > lab <<SHEET
signal buzzer
signal button
width buzzer high 5us to 5us while button low
period buzzer rising 10us to 10us nonstop while button low settle 1us
level buzzer low while button high settle 1us
SHEET
awk 'BEGIN {
  print "$timescale 1us $end $var wire 1 k button $end $var wire 1 z buzzer $end $enddefinitions $end #0 1k 0z"
  for (i = 1; i <= 1000000; i++) {
    printf "#%d 0k\n", i * 100
    for (j = 2; j < 40; j += 10) printf "#%d 1z #%d 0z\n", i * 100 + j, i * 100 + j + 5
    printf "#%d 1k\n", i * 100 + 40
  }
  print "#100000050 1z"
}' > bell.vcd

code=0
"$PROGRAM" lab bell.vcd > out || code=$?
cat out
[ "$code" = 1 ]
grep -qF 'Checked 1,000,000 stretches.' out
grep -qF 'Measured 4,000,000 pulses of 5us.' out
grep -qF 'Left out 1,000,000 periods that no stretch holds.' out
grep -qF 'Failure at 100.00005s: buzzer is high when it should be low.' out
grep -qF '2 of 3 requirements met.' out
[ "$(wc -c < excerpt.vcd)" -lt 1000 ]

# A million pulses on a noisy wire, which is ten million changes. The last has a gap that's no glitch.
printf 'signal led\nglitch led 2us\nwidth led high 40us to 40us\nperiod led rising 100us to 100us\n' > lab
awk 'BEGIN {
  print "$timescale 1us $end $var wire 1 ! led $end $enddefinitions $end #0 0!"
  for (i = 1; i <= 1000000; i++) {
    t = i * 100
    printf "#%d 1! #%d 0! #%d 1!\n", t - 2, t - 1, t
    printf "#%d 0! #%d 1! #%d 0!\n", t + 20, t + (i == 1000000 ? 22 : 21), t + 40
    printf "#%d 1! #%d 0! #%d 1! #%d 0!\n", t + 60, t + 61, t + 70, t + 71
  }
}' > noisy.vcd

code=0
"$PROGRAM" lab noisy.vcd > out || code=$?
cat out
[ "$code" = 1 ]
grep -qF 'led: recorded as led, ignoring 4,999,999 glitches shorter than 2us' out
grep -qF 'Measured 1,000,001 pulses, from 18us to 40us.' out
grep -qF 'First of 2 failures, at 100s: a pulse of 20us is 20us too short.' out
grep -qx '#99999999' excerpt.vcd
[ "$(wc -c < excerpt.vcd)" -lt 1000 ]

# A million presses that each bounce three times, which is ten million changes. The board answers
# each first contact, but for the last.
printf 'signal key\nsignal led\nglitch key 5us\ndelay key falling debounce 20us led rising 0s to 9us\n' > lab
awk 'BEGIN {
  print "$timescale 1us $end $var wire 1 k key $end $var wire 1 l led $end $enddefinitions $end #0 1k 0l"
  for (i = 1; i <= 1000000; i++) {
    t = i * 100
    printf "#%d 0k #%d 1k #%d %dl\n", t, t + 2, t + 3, i < 1000000
    printf "#%d 0k #%d 1k #%d 0k #%d 1k #%d 0k #%d 1k 0l\n", t + 4, t + 6, t + 8, t + 10, t + 12, t + 50
  }
  print "$vcdclose #100000100 $end"
}' > bouncy.vcd

code=0
"$PROGRAM" lab bouncy.vcd > out || code=$?
cat out
[ "$code" = 1 ]
grep -qF 'key: recorded as key, ignoring 6,000,000 glitches shorter than 5us' out
grep -qF 'Measured 999,999 delays of 3us.' out
grep -qF 'Failure at 100.000012s: led has no rising edge within 9us of the press.' out
[ "$(wc -c < excerpt.vcd)" -lt 1000 ]

# A million rings whose press and release both bounce, which is twelve million changes. The buzzer
# follows each first contact, but sounds one tick before the last press.
cat > lab <<SHEET
signal buzzer
signal button
glitch button 5us
width buzzer high 10us to 10us while button low
period buzzer rising 20us to 20us nonstop while button low
level buzzer low while button high
SHEET
awk 'BEGIN {
  print "$timescale 1us $end $var wire 1 k button $end $var wire 1 z buzzer $end $enddefinitions $end #0 1k 0z"
  for (i = 1; i <= 1000000; i++) {
    t = i * 100
    printf "#%d 1z #%d 0k #%d 1k #%d 0k #%d 0z\n", t - (i == 1000000), t, t + 2, t + 4, t + 10
    printf "#%d 1z #%d 0z #%d 1z\n", t + 20, t + 30, t + 40
    printf "#%d 1k 0z #%d 0k #%d 1k\n", t + 45, t + 47, t + 49
  }
}' > rings.vcd

code=0
"$PROGRAM" lab rings.vcd > out || code=$?
cat out
[ "$code" = 1 ]
grep -qF 'button: recorded as button, ignoring 4,000,000 glitches shorter than 5us' out
grep -qF 'Measured 1,000,000 pulses of 10us.' out
grep -qF 'Checked 1,000,001 stretches.' out
grep -qF 'Failure at 99.999999s: buzzer is high when it should be low.' out
grep -qF '2 of 3 requirements met.' out
[ "$(wc -c < excerpt.vcd)" -lt 1000 ]
