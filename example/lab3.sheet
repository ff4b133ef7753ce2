title Lab 3: heartbeat and doorbell

# The names after the first are what a recording may call the pin.
signal led D13 PORTB[5]
signal button D2
signal buzzer D8 PORTB[0]

width led high 95ms to 105ms count 3
period led rising 990ms to 1010ms count 2
delay button falling debounce 20ms buzzer rising 0ms to 50ms count 2
