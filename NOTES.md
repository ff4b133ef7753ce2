# Notes

## Open questions
- **Should a pin that sticks at the end fail?** The spec says that a cut-off pulse is never
  measured, so a last pulse that's already too long doesn't fail. The feedback says that it was
  left out, and a sheet can ask for enough whole pulses with `count`.
- **How far does an unknown level reach?** Once a signal has been high or low, any unknown level
  fails every requirement that uses the signal, since it could hide a pulse or a press. An unknown
  level before that is taken as a board that's still starting: it neither passes nor fails.

## Rules that must always hold
1. My times are compared exactly. A time on a limit passes and one tick outside it fails, whatever
   my recording's scale.
2. A pulse that's cut off by either end of my recording is never measured, and every whole one is.
3. An unknown level never counts as a passing one.
4. Nobody passes with a bad measurement, or with too few measurements.
5. A press that my board didn't answer in time fails, unless the recording stopped too soon to tell.
6. The excerpt is small, and shows what my recording showed at the first failure.
7. Marking never overwrites my recording or the sheet.
