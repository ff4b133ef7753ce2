// Compares whole markings of random recordings with the model's.
import random
import ../excerpts
import ../feedback
import ../marking { Mark }
import ../sheets
import ../submissions { Submission, mark_dump, requirements_in, results_of }
import ./generators {
  dump_of, line_of, random_exercises, random_levels, sheet_with_glitches, units,
}
import ./model { Exercise, Verdict, model, model_first_failure, model_glitches }

fn verdict_of(mark: Mark, start: Int) -> Verdict {
  Verdict {
    measured: mark.measured.map(span => (span.from - start, span.to - start)),
    passes: mark.passes(),
    failure_starts: mark.failures.map(failure => failure.span.from - start).sorted(),
    stopped_at: mark.stopped_at.map(time => time - start),
    has_early_edge: mark.has_early_edge,
    bounces: mark.bounces,
    stretches: mark.stretches,
    unheld: mark.unheld,
    bad_parts: mark.failures
      .filter(failure => failure.fault is :overdue(_, _) | :wrong_level(_, _, _))
      .map(failure => (failure.span.from - start, failure.span.to - start)),
  }
}

fn expect_verdicts_in(report: Str, verdicts: [Verdict]) {
  shown = report.lines().map(line => line.first_bytes(4)).filter(word => word is "PASS" | "FAIL")
  expect shown == verdicts.map(verdict => if verdict.passes { "PASS" } else { "FAIL" })

  met = verdicts.count(verdict => verdict.passes)
  expect report.ends_with(
    "\n{met} of {verdicts.size} requirement{if verdicts.size > 1 { "s" } else { "" }} met.\n"
  )
}

// The excerpt has this requirement's signals, as they were drawn, and no other.
fn expect_same_levels(excerpt: Submission, exercise: Exercise, drawings: [Text], start: Int) {
  for signal, drawing in drawings {
    is_used =
      signal == exercise.output or exercise.kind is :delay or exercise.while_high is not none
    expect (excerpt.matches[signal] is :found(_)) == is_used
    if not is_used { continue }

    for time in excerpt.recording.span.from..=excerpt.recording.span.to {
      expect excerpt.recording.waves[signal].level_at(time).letter[0] == drawing[time - start]
    }
  }
}

test "marks, feedback and excerpts agree with the model" (seed: u64) {
  var rng = random.new(seed)
  for round in 0..40 {
    exercises = random_exercises(edit rng, says_when: round >= 20)
    size = 1 + rng.below(30)

    // A slow signal makes stretches that are long enough to hold several periods.
    drawings =
      List.filled_by(2, signal => random_levels(edit rng, size, round >= 30 and signal == 1))
    start = [0, 7, Int.max_value() - size + 1][rng.below(3)]
    unit = units[rng.below(units.size)]
    verdicts = exercises.map(exercise => model(exercise, drawings))

    lines = exercises.map(exercise => line_of(exercise, unit)).join("")
    sheet = sheets.parse("signal led port[1]\nsignal key\n{lines}")
    submission = mark_dump(sheet, dump_of(edit rng, drawings, start, unit).bytes)
    expect submission.marks.map(mark => verdict_of(mark, start)) == verdicts
    expect submission.passes() == verdicts.all(verdict => verdict.passes)
    expect_verdicts_in(feedback.report(sheet, submission), verdicts)

    excerpt = excerpts.of_first_failure(sheet, submission)
    expect (excerpt is none) == submission.passes()
    dump = excerpt?.dump() else continue
    (index, tick) = model_first_failure(verdicts, size) else panic("a requirement failed")
    expect excerpt?.culprit.index == index
    expect dump.starts_with("$comment The first failure is from #{start + tick} to ")

    again = mark_dump(sheet, dump.bytes)
    expect again.recording.scale == submission.recording.scale
    expect again.recording.span == excerpt?.window
    expect_same_levels(again, exercises[index], drawings, start)
    if not verdicts[index].failure_starts.is_empty() {
      expect verdict_of(again.marks[index], start).failure_starts.has(tick)
    }
  }
}

test "with glitches, marks follow the model and excerpts show the recording" (seed: u64) {
  var rng = random.new(seed)
  for round in 0..20 {
    exercises = random_exercises(edit rng, says_when: round >= 10)
    size = 1 + rng.below(40)
    drawings = List.filled_by(2, _ => random_levels(edit rng, size))
    thresholds = List.filled_by(2, _ => if rng.below(4) > 0 { some(rng.below(11)) } else { none })
    start = [0, 7, Int.max_value() - size + 1][rng.below(3)]
    unit = units[rng.below(units.size)]
    modeled = List.filled_by(2, at => model_glitches(drawings[at], thresholds[at] else 0))
    clean = modeled.map(((levels, _, _)) => levels)
    noisy = modeled.map(((_, _, ticks)) => ticks)
    verdicts = exercises.map(exercise => model(exercise, clean, noisy))

    sheet = sheet_with_glitches(exercises, thresholds, unit)
    submission = mark_dump(sheet, dump_of(edit rng, drawings, start, unit).bytes)
    expect submission.marks.map(mark => verdict_of(mark, start)) == verdicts

    report = feedback.report(sheet, submission)
    for signal, (_, count, _) in modeled {
      line = report.lines()[signal]
      expect line.contains("ignoring") == (thresholds[signal] is not none)
      expect line.contains(", ignoring {count} glitch") == (thresholds[signal] is not none)
    }

    // Unless a burst times a press or ends a stretch, it's as if no glitch had been recorded.
    if verdicts == exercises.map(exercise => model(exercise, clean)) {
      plain_sheet = sheet_with_glitches(exercises, [], unit)
      (clean_report, _, _) = results_of(plain_sheet, dump_of(edit rng, clean, start, unit))
      expect requirements_in(report) == requirements_in(clean_report)
    }

    excerpt = excerpts.of_first_failure(sheet, submission)
    expect (excerpt is none) == verdicts.all(verdict => verdict.passes)
    dump = excerpt?.dump() else continue
    (index, tick) = model_first_failure(verdicts, size) else panic("a requirement failed")
    expect dump.starts_with("$comment The first failure is from #{start + tick} to ")
    expect_same_levels(mark_dump(sheet, dump.bytes), exercises[index], drawings, start)
  }
}
