// Takes the noise out of a wave, before it's marked.
import ./times { Femtoseconds, Scale }
import ./waves { Wave }

// A wave without its glitches, and how many it had.
pub data Filtered { wave: Wave, glitches: Size }

// Through each level that lasts for less than the threshold, the wave keeps its earlier one. But an
// unknown level is never replaced by a high or a low, which could pass.
pub fn filter(recorded: Wave, threshold: Femtoseconds, scale: Scale) -> Filtered {
  changes = recorded.changes
  fewest = times.ticks_to_cover(threshold, scale)
  var wave = Wave(), glitches: Size = 0
  var was_known = false  // at the latest level that wasn't brief
  for index, change in changes {
    is_brief = 0 < index < changes.size - 1 and changes[index + 1].time - change.time < fewest
    if is_brief and (change.level.is_known or not was_known) {
      glitches += 1
    } else {
      wave.record(change.time, change.level)
    }

    if not is_brief { was_known = change.level.is_known }
  }

  Filtered { wave, glitches }
}
