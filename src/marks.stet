// What's found when one requirement is marked.
import ./sheets { Requirement }
import ./times { Femtoseconds, Limits, Scale, Ticks }
import ./waves { Edge, Level, Span }

pub type Fault =
  | too_short(shortest: Femtoseconds)
  | too_long(longest: Femtoseconds)
  | overdue(signal: Size, edge: Edge)  // A wait under `nonstop` was too long.
  | wrong_level(signal: Size, found: Level, wanted: Level)
  | unknown(signal: Size, level: Level)
  | unanswered(signal: Size, edge: Edge, longest: Femtoseconds)
  | obscured(signal: Size, level: Level)  // An output was unknown when it had a press to answer.

pub data Failure { span: Span, fault: Fault }

pub data Mark {
  requirement: Requirement,
  measured: List<Span>,
  failures: List<Failure>,
  stretches: Size = 0,           // how many were checked, which for a delay is none
  unheld: Size = 0,              // how many whole pulses or periods no stretch holds
  cut_off: Size = 0,             // how many measurements an end of the recording prevented
  has_early_edge: Bool = false,  // whether a button's edge came too early to tell from a bounce
  bounces: Size = 0,             // how many of its other edges weren't presses of their own
  stopped_at: Ticks? = none,     // a period's last edge, if the next is overdue at the end
}

pub fn Mark.has_enough(self) -> Bool {
  found = if @requirement.quantity is :level(_, _) { @stretches } else { @measured.size }
  found >= @requirement.count
}

pub fn Mark.passes(self) -> Bool { @has_enough() and @failures.is_empty() }

pub fn Mark.first_failure(self) -> read Failure? { @failures.min_by(failure => failure.span.from) }

pub spec fn is_within(limits: Limits, ticks: Int, scale: Int) -> Bool {
  limits.shortest <= ticks * scale <= limits.longest
}

pub fn out_of_limits(measured: [Span], limits: Limits, scale: Scale) -> List<Failure> {
  claim result.is_empty() == measured.all(span => is_within(limits, span.to - span.from, scale))

  // Each bad measurement is a failure, and no student is told of one that isn't so.
  claim every span in measured {
    is_within(limits, span.to - span.from, scale) or result.any(failure => failure.span == span)
  }

  claim every failure in result {
    length = (failure.span.to - failure.span.from) * scale
    measured.has(failure.span) and match failure.fault {
      :too_short(shortest) => shortest == limits.shortest and length < shortest
      :too_long(longest) => longest == limits.longest and length > longest
      else => false
    }
  }

  allowed = limits.in_ticks(scale)
  measured.filter(span => not (allowed.fewest <= span.length() <= allowed.most)).map(span => {
    is_short = span.length() < allowed.fewest
    fault: Fault = if is_short { :too_short(limits.shortest) } else { :too_long(limits.longest) }
    Failure { span, fault }
  })
}
