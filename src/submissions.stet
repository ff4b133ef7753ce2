// One student's dump, marked against a whole sheet.
import ./glitches { FilteredRecording }
import ./marking
import ./marks { Mark }
import ./matching { Match }
import ./sheets { Sheet }
import ./vcd_changes { Recording }
import ./vcd_header { Variable }
import ./vcd_tokens { Tokens }

pub data Submission {
  variables: List<Variable>,
  matches: List<Match>,         // one for each of the sheet's signals
  recording: Recording,         // with a wave for each of them
  filtered: FilteredRecording,  // what the marks are of
  marks: List<Mark>,            // one for each requirement
}

// A signal that has no pin is never known, so its requirements fail with nothing measured.
pub fn mark_dump(sheet: Sheet, dump: [u8]) -> Submission {
  claim if succeeds {
    result.marks == sheet.requirements.map(each => marking.mark(each, result.filtered))
  }

  // Only the sheet's glitches are left out of what's marked, and none out of what was recorded.
  claim if succeeds {
    result.filtered == glitches.filter_signals(sheet.signals, result.recording)
      and any vcd_changes.read(_, _, _) returned recording { result.recording == recording }
  }

  // The marks are at the scale that the dump declares.
  claim if succeeds {
    any vcd_header.read(_) returned header {
      result.recording.scale == result.filtered.scale == header.scale
    }
  }

  var tokens = Tokens(dump)
  header = vcd_header.read(edit tokens)
  matches = matching.match_signals(sheet.signals, header.variables)
  recording = vcd_changes.read(edit tokens, header, matches.map(each => each.pin()))
  filtered = glitches.filter_signals(sheet.signals, recording)
  marks = sheet.requirements.map(each => marking.mark(each, filtered))
  Submission { variables: header.variables, matches, recording, filtered, marks }
}

pub fn Submission.passes(self) -> Bool {
  claim result == every mark in @marks { mark.passes() }

  @marks.all(mark => mark.passes())
}
