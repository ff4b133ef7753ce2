// Takes the noise out of a recording, before it's marked.
import ./sheets { Signal }
import ./times { Femtoseconds, Scale }
import ./vcd_changes { Recording }
import ./waves { Wave }

// A wave without its glitches, and how many it had.
pub data Filtered { wave: Wave, glitches: Size }

// Through each level that lasts for less than the threshold, the wave keeps its earlier one. But an
// unknown level is never replaced by a high or a low, which could pass.
pub fn filter(recorded: Wave, threshold: Femtoseconds, scale: Scale) -> Filtered {
  changes = recorded.changes
  fewest = times.ticks_to_cover(threshold, scale)
  var wave = Wave(), glitches: Size = 0
  var was_known = false  // at the latest level that wasn't brief
  for index, change in changes {
    is_brief = 0 < index < changes.size - 1 and changes[index + 1].time - change.time < fewest
    if is_brief and (change.level.is_known or not was_known) {
      glitches += 1
    } else {
      wave.record(change.time, change.level)
    }

    if not is_brief { was_known = change.level.is_known }
  }

  Filtered { wave, glitches }
}

// A recording without its glitches, and how many each of its waves had.
pub data FilteredRecording { recording: Recording, glitches: List<Size> }

// Returns none if no signal has a threshold, to save a copy of a large recording.
pub fn filter_signals(signals: [Signal], recorded: Recording) -> FilteredRecording? {
  require signals.size == recorded.waves.size

  if signals.all(signal => signal.glitch_threshold is none) { return none }

  var waves = List<Wave>(), glitches = List<Size>()
  for index, signal in signals {
    filtered = filter(recorded.waves[index], signal.glitch_threshold else 0, recorded.scale)
    glitches.push(filtered.glitches)
    waves.push(take filtered.wave)
  }

  recording = Recording { scale: recorded.scale, span: recorded.span, waves }
  FilteredRecording { recording, glitches }
}
