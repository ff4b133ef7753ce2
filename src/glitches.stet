// Takes the noise out of a recording, before it's marked.
import ./sheets { Signal }
import ./times { Femtoseconds, Scale, Ticks }
import ./vcd_changes { Recording }
import ./waves { Change, Span, Wave, end_in_order, has_level }

// A signal as it's marked: its wave without its glitches, how many it had, and the bursts of them
// that ran straight into one of its changes. A burst's span ends at that change.
pub type Filtered {
  pub readonly wave: Frozen<Wave>,
  pub readonly glitches: Size,
  pub readonly bursts: List<Span>,
}
  claim @wave.is_steady_through(@bursts)

// A recording as it's marked.
pub data FilteredRecording { scale: Scale, span: Span, signals: List<Filtered> }

// The level that starts at this change is neither the first nor the last, and is over too soon.
spec fn is_brief(changes: [Change], index: Int, threshold: Int, scale: Int) -> Bool {
  0 < index < changes.size - 1
    and (changes[index + 1].time - changes[index].time) * scale < threshold
}

// Before this change there's an unknown level, and from there on only brief ones.
spec fn follows_unknown(changes: [Change], index: Int, threshold: Int, scale: Int) -> Bool {
  index <= changes.size and any i in 0..index {
    changes[i].level is :unknown | :floating
      and not is_brief(changes, i, threshold, scale)
      and every j in i + 1..index { is_brief(changes, j, threshold, scale) }
  }
}

spec fn is_glitch(changes: [Change], index: Int, threshold: Int, scale: Int) -> Bool {
  is_brief(changes, index, threshold, scale)
    and (changes[index].level is :low | :high or follows_unknown(changes, index, threshold, scale))
}

// Of the first `count` changes, this is the latest by the tick that doesn't start a glitch.
spec fn prevails(
  changes: [Change],
  count: Int,
  index: Int,
  tick: Int,
  threshold: Int,
  scale: Int,
) -> Bool {
  0 <= index < count <= changes.size
    and changes[index].time <= tick
    and not is_glitch(changes, index, threshold, scale)
    and every j in index + 1..count {
      tick < changes[j].time or is_glitch(changes, j, threshold, scale)
    }
}

// The change doesn't start a glitch, and nor does it only go back to the level before one.
spec fn is_kept(changes: [Change], index: Int, threshold: Int, scale: Int) -> Bool {
  0 <= index < changes.size
    and not is_glitch(changes, index, threshold, scale)
    and not any i in 0..index {
      changes[i].level == changes[index].level
        and not is_glitch(changes, i, threshold, scale)
        and every j in i + 1..index { is_glitch(changes, j, threshold, scale) }
    }
}

// Every change from `first` up to `next` starts a glitch, and the one before them doesn't.
spec fn is_burst(changes: [Change], first: Int, next: Int, threshold: Int, scale: Int) -> Bool {
  0 < first < next <= changes.size
    and not is_glitch(changes, first - 1, threshold, scale)
    and every i in first..next { is_glitch(changes, i, threshold, scale) }
}

// The span is a whole burst, and runs straight into one of the first `count` changes that's kept.
spec fn leads_in(changes: [Change], count: Int, span: Span, threshold: Int, scale: Int) -> Bool {
  any next in 0..count {
    any first in 0..next {
      is_kept(changes, next, threshold, scale)
        and is_burst(changes, first, next, threshold, scale)
        and span.from == changes[first].time
        and span.to == changes[next].time
    }
  }
}

spec fn is_unknown_at(changes: [Change], tick: Int) -> Bool {
  has_level(changes, tick, :unknown) or has_level(changes, tick, :floating)
}

// Through each level that lasts for less than the threshold, the wave keeps its earlier one. But an
// unknown level is never replaced by a high or a low, which could pass.
pub fn filter(recorded: Wave, threshold: Femtoseconds, scale: Scale) -> Filtered {
  spec all = recorded.changes
  claim every i in 0..all.size {
    every tick: Ticks {
      if prevails(all, all.size, i, tick, threshold, scale) {
        has_level(result.wave.changes, tick, all[i].level)
      }
    }
  }

  claim every change in result.wave.changes {
    any i in 0..all.size { all[i] == change and is_kept(all, i, threshold, scale) }
  }

  claim every i in 0..all.size {
    if is_kept(all, i, threshold, scale) { result.wave.changes.has(all[i]) }
  }

  claim result.glitches == range_list(0, all.size).count(i => is_glitch(all, i, threshold, scale))

  // A level that lasts for the threshold or longer is never dropped.
  claim every i in 1..all.size {
    if (all[i].time - all[i - 1].time) * scale >= threshold {
      every tick in all[i - 1].time..all[i].time {
        has_level(result.wave.changes, tick, all[i - 1].level)
      }
    }
  }

  // No tick at which the level was unknown becomes a high or a low.
  claim every tick: Ticks {
    if is_unknown_at(all, tick) { is_unknown_at(result.wave.changes, tick) }
  }

  claim if threshold == 0 { result.wave.changes == all and result.bursts.is_empty() }

  // The bursts are just those that run straight into a change that's kept.
  claim every span: Span {
    result.bursts.has(span) == leads_in(all, all.size, span, threshold, scale)
  }

  changes = recorded.changes
  fewest = times.ticks_to_cover(threshold, scale)
  var wave = Wave(), glitches: Size = 0
  var bursts = List<Span>(), burst_start: Ticks? = none
  var was_known = false  // at the latest level that wasn't brief
  for index, change in changes {
    invariant if index > 0 { was_known != follows_unknown(all, index, threshold, scale) }
    invariant every kept in wave.changes {
      any i in 0..index { all[i] == kept and is_kept(all, i, threshold, scale) }
    }

    invariant every i in 0..index {
      if is_kept(all, i, threshold, scale) { wave.changes.has(all[i]) }
    }

    invariant if index > 0 {
      any i in 0..index {
        wave.changes.last()?.level == all[i].level
          and not is_glitch(all, i, threshold, scale)
          and every j in i + 1..index { is_glitch(all, j, threshold, scale) }
      }
    }

    invariant every i in 0..index {
      every tick: Ticks {
        if prevails(all, index, i, tick, threshold, scale) {
          has_level(wave.changes, tick, all[i].level)
        }
      }
    }

    // So an unknown level is only ever dropped where the wave is unknown already.
    invariant if index > 0 and not was_known {
      wave.changes.last() is some(last) and not last.level.is_known
    }

    invariant every i in 0..index {
      every tick: Ticks {
        if not all[i].level.is_known
            and all[i].time <= tick
            and (i == index - 1 or tick < all[i + 1].time) {
          is_unknown_at(wave.changes, tick)
        }
      }
    }

    invariant match burst_start {
      some(from) => any first in 0..index {
        is_burst(all, first, index, threshold, scale) and from == all[first].time
      }
      none => not is_glitch(all, index - 1, threshold, scale)
    }

    invariant every span: Span {
      bursts.has(span) == leads_in(all, index, span, threshold, scale)
    }

    invariant end_in_order(bursts)

    is_short = 0 < index < changes.size - 1 and changes[index + 1].time - change.time < fewest
    prove is_short == is_brief(all, index, threshold, scale)
    if is_short and (change.level.is_known or not was_known) {
      glitches += 1
      if burst_start is none { burst_start = change.time }
    } else {
      if burst_start is some(from) and wave.changes.last()?.level != change.level {
        bursts.push(Span { from, to: change.time })
      }

      burst_start = none
      wave.record(change.time, change.level)
    }

    if not is_short { was_known = change.level.is_known }
  }

  Filtered { wave: Frozen.of(wave), glitches, bursts }
}

// A signal that has no `glitch` line shares its wave with the recording.
pub fn unfiltered(recorded: Frozen<Wave>) -> Filtered {
  claim result.wave == recorded and result.glitches == 0 and result.bursts.is_empty()
  claim never allocates

  Filtered { wave: recorded, glitches: 0, bursts: [] }
}

pub fn filter_signals(signals: [Signal], recorded: Recording) -> FilteredRecording {
  require signals.size == recorded.waves.size
  claim result.scale == recorded.scale and result.span == recorded.span

  // Each wave is filtered by its own signal's threshold, if it has one.
  claim result.signals.size == signals.size and every i in 0..signals.size {
    result.signals[i] == match signals[i].glitch_threshold {
      some(threshold) => filter(recorded.waves[i], threshold, recorded.scale)
      none => unfiltered(recorded.waves[i])
    }
  }

  var filtered = List<Filtered>()
  for index, wave in recorded.waves {
    filtered.push(match signals[index].glitch_threshold {
      some(threshold) => filter(wave, threshold, recorded.scale)
      none => unfiltered(wave)
    })
  }

  FilteredRecording { scale: recorded.scale, span: recorded.span, signals: filtered }
}

// A short spike on a high or a low, with the threshold's time left on each side, leaves no trace.
pub proof fn spike_leaves_no_trace(
  steady: Wave,
  spiked: Wave,
  at: Size,
  threshold: Femtoseconds,
  scale: Scale,
) {
  spec before = steady.changes
  spec after = spiked.changes

  require at < before.size and after.size == before.size + 2
  require every i in 0..at + 1 { after[i] == before[i] }
  require every i in at + 1..before.size { after[i + 2] == before[i] }
  require after[at].level.is_known and after[at + 1].level.is_known
  require after[at + 2].level == after[at].level
  require is_brief(after, at + 1, threshold, scale)
  require not is_brief(after, at, threshold, scale)
    and not is_brief(after, at + 2, threshold, scale)

  claim filter(spiked, threshold, scale).wave == filter(steady, threshold, scale).wave
  claim filter(spiked, threshold, scale).bursts == filter(steady, threshold, scale).bursts

  prove not is_brief(before, at, threshold, scale)
  prove every i in 0..at + 1 {
    is_brief(after, i, threshold, scale) == is_brief(before, i, threshold, scale)
  }

  prove every i in at + 1..before.size {
    is_brief(after, i + 2, threshold, scale) == is_brief(before, i, threshold, scale)
  }

  prove every i in 0..at + 1 {
    is_glitch(after, i, threshold, scale) == is_glitch(before, i, threshold, scale)
  }

  prove every i in at + 1..before.size {
    is_glitch(after, i + 2, threshold, scale) == is_glitch(before, i, threshold, scale)
  }

  prove every i in 0..at + 1 {
    is_kept(after, i, threshold, scale) == is_kept(before, i, threshold, scale)
  }

  prove every i in at + 1..before.size {
    is_kept(after, i + 2, threshold, scale) == is_kept(before, i, threshold, scale)
  }

  prove not is_kept(after, at + 1, threshold, scale)
    and not is_kept(after, at + 2, threshold, scale)
  spec first = filter(spiked, threshold, scale).wave
  spec second = filter(steady, threshold, scale).wave
  same_members_sorted(first.changes, second.changes, (a, b) => a.time < b.time)

  prove every next in 0..at + 1 {
    every start in 0..next {
      is_burst(after, start, next, threshold, scale)
        == is_burst(before, start, next, threshold, scale)
    }
  }

  prove every next in at + 1..before.size {
    every start in at + 1..next {
      is_burst(after, start + 2, next + 2, threshold, scale)
        == is_burst(before, start, next, threshold, scale)
    }
  }

  prove every start in 0..at + 3 {
    every next in at + 3..after.size { not is_burst(after, start, next, threshold, scale) }
  }

  prove every span: Span {
    if leads_in(after, after.size, span, threshold, scale) {
      leads_in(before, before.size, span, threshold, scale)
    }
  }

  prove every span: Span {
    if leads_in(before, before.size, span, threshold, scale) {
      leads_in(after, after.size, span, threshold, scale)
    }
  }

  spec spiked_bursts = filter(spiked, threshold, scale).bursts
  spec steady_bursts = filter(steady, threshold, scale).bursts
  same_members_sorted(spiked_bursts, steady_bursts, (a, b) => a.to < b.to)
}
