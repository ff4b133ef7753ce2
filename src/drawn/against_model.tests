// Compares whole markings of random recordings with the model's.
import random
import ../excerpts
import ../feedback
import ../marks { Mark }
import ../sheets { Sheet }
import ../submissions { Submission, mark_dump, requirements_in, results_of }
import ./generators { random_dump, random_exercises, random_levels, sheet_of, units }
import ./model { Cleaned, Exercise, Verdict, model, model_first_failure, model_glitches }

// What was drawn, and what the model and the program each made of it.
data Trial {
  exercises: List<Exercise>,
  drawings: List<Text>,  // of the led and the key, as they're recorded
  thresholds: List<Int?>,
  start: Int,  // the first timestamp
  unit: Text,
  cleaned: List<Cleaned>,
  verdicts: List<Verdict>,
  sheet: Sheet,
  submission: Submission,
}

// Marks the drawings both ways, in a random unit and from a random first timestamp.
fn random_trial(
  edit rng: random.Rng,
  exercises: [Exercise],
  drawings: [Text],
  thresholds: [Int?],
) -> Trial {
  start = [0, 7, Int.max_value() - drawings[0].size + 1][rng.below(3)]
  unit = units[rng.below(units.size)]
  cleaned = List.filled_by(2, signal => model_glitches(drawings[signal], thresholds[signal] else 0))
  verdicts = exercises.map(exercise => model(exercise, cleaned))

  sheet = sheet_of(exercises, unit, thresholds)
  submission = mark_dump(sheet, random_dump(edit rng, drawings, start, unit).bytes)
  Trial { exercises, drawings, thresholds, start, unit, cleaned, verdicts, sheet, submission }
}

fn verdict_of(mark: Mark, start: Int) -> Verdict {
  Verdict {
    measured: mark.measured.map(span => (span.from - start, span.to - start)),
    passes: mark.passes(),
    failure_starts: mark.failures.map(failure => failure.span.from - start).sorted(),
    stopped_at: mark.stopped_at.map(time => time - start),
    has_early_edge: mark.has_early_edge,
    bounces: mark.bounces,
    stretches: mark.stretches,
    unheld: mark.unheld,
    bad_parts: mark.failures
      .filter(failure => failure.fault is :overdue(_, _) | :wrong_level(_, _, _))
      .map(failure => (failure.span.from - start, failure.span.to - start)),
  }
}

fn expect_agreement(trial: Trial) {
  Trial { verdicts, submission, .. } = trial
  expect submission.marks.map(mark => verdict_of(mark, trial.start)) == verdicts
  expect submission.passes() == verdicts.all(verdict => verdict.passes)

  report = feedback.report(trial.sheet, submission)
  expect_verdicts_in(report, verdicts)
  expect_glitch_counts_in(report, trial)
  expect_excerpt_of_first_failure(trial)
}

fn expect_verdicts_in(report: Str, verdicts: [Verdict]) {
  shown = report.lines().map(line => line.first_bytes(4)).filter(word => word is "PASS" | "FAIL")
  expect shown == verdicts.map(verdict => if verdict.passes { "PASS" } else { "FAIL" })

  met = verdicts.count(verdict => verdict.passes)
  expect report.ends_with(
    "\n{met} of {verdicts.size} requirement{if verdicts.size > 1 { "s" } else { "" }} met.\n"
  )
}

// A report with no title starts with a line for each signal.
fn expect_glitch_counts_in(report: Str, trial: Trial) {
  for signal, cleaned in trial.cleaned {
    line = report.lines()[signal]
    has_threshold = trial.thresholds[signal] is not none
    expect line.contains("ignoring") == has_threshold
    expect line.contains(", ignoring {cleaned.glitches} glitch") == has_threshold
  }
}

fn expect_excerpt_of_first_failure(trial: Trial) {
  Trial { drawings, start, verdicts, sheet, submission, .. } = trial
  found = excerpts.of_first_failure(sheet, submission)
  expect (found is none) == submission.passes()
  excerpt = found else return
  :clip(clip) = excerpt else panic("both signals have pins")

  (index, tick) = model_first_failure(verdicts, drawings[0].size) else panic("a requirement failed")
  dump = excerpt.dump()
  expect clip.culprit.index == index
  expect dump.starts_with("$comment The first failure is from #{start + tick} to ")

  again = mark_dump(sheet, dump.bytes)
  expect again.recording.scale == submission.recording.scale
  expect again.recording.span == clip.window
  expect_same_levels(again, trial.exercises[index], drawings, start)

  // An excerpt's first and last levels are never glitches, so under `glitch` it may fail otherwise.
  is_unfiltered = trial.thresholds.all(threshold => threshold is none)
  if is_unfiltered and not verdicts[index].failure_starts.is_empty() {
    expect verdict_of(again.marks[index], start).failure_starts.has(tick)
  }
}

// The excerpt has this requirement's signals, as they were drawn, and no other.
fn expect_same_levels(excerpt: Submission, exercise: Exercise, drawings: [Text], start: Int) {
  for signal, drawing in drawings {
    is_used =
      signal == exercise.output or exercise.kind is :delay or exercise.while_high is not none
    expect (excerpt.matches[signal] is :found(_)) == is_used
    if not is_used { continue }

    for time in excerpt.recording.span.from..=excerpt.recording.span.to {
      expect excerpt.recording.waves[signal].level_at(time).letter[0] == drawing[time - start]
    }
  }
}

// Unless a burst times a press or ends a stretch, it's as if no glitch had been recorded.
fn expect_feedback_as_without_glitches(edit rng: random.Rng, trial: Trial) {
  never_noisy = trial.cleaned.map(signal => Cleaned { levels: signal.levels })
  if trial.verdicts != trial.exercises.map(exercise => model(exercise, never_noisy)) { return }

  dump = random_dump(edit rng, never_noisy.map(signal => signal.levels), trial.start, trial.unit)
  expect requirements_in(feedback.report(trial.sheet, trial.submission))
    == requirements_in(results_of(sheet_of(trial.exercises, trial.unit), dump).report)
}

test "marks, feedback and excerpts agree with the model" (seed: u64) {
  var rng = random.new(seed)
  for round in 0..40 {
    exercises = random_exercises(edit rng, says_when: round >= 20)
    size = 1 + rng.below(30)

    // A slow signal makes stretches that are long enough to hold several periods.
    drawings =
      List.filled_by(2, signal => random_levels(edit rng, size, round >= 30 and signal == 1))
    expect_agreement(random_trial(edit rng, exercises, drawings, thresholds: [none, none]))
  }
}

test "with glitches, marks follow the model and excerpts show the recording" (seed: u64) {
  var rng = random.new(seed)
  for round in 0..20 {
    exercises = random_exercises(edit rng, says_when: round >= 10)
    size = 1 + rng.below(40)
    drawings = List.filled_by(2, _ => random_levels(edit rng, size))
    thresholds = List.filled_by(2, _ => if rng.below(4) > 0 { some(rng.below(11)) } else { none })

    trial = random_trial(edit rng, exercises, drawings, thresholds)
    expect_agreement(trial)
    expect_feedback_as_without_glitches(edit rng, trial)
  }
}
