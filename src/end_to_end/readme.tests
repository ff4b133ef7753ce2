// README.md's examples, run as it shows them.
import server/scenarios
import ../dumps { buzzer_and_button, dump_of }
import ../main { expect_exit_code, expect_output }

const readme: [u8] = embed "../../README.md"
const example_sheet: [u8] = embed "../../example/lab3.sheet"
const example_dump: [u8] = embed "../../example/student.vcd"

// The block of README.md that has this name after its opening fence, as in ```text doorbell.
fn readme_example(name: Str) -> Text {
  text = readme.utf8_lossy()
  rest = text.cut_text("```text {name}\n").1 else panic("README.md has no example called {name}")
  rest.cut_text("```").0
}

test "the README's example prints what the README shows" with scenarios {
  shown = readme_example("feedback")
  expect_output(example_sheet.utf8_lossy(), example_dump.utf8_lossy(), 1, shown)
}

test "the README's doorbell fails if it's left on after the release" with scenarios {
  sheet = readme_example("doorbell")
  tone = List.filled_by(6, index => "#{105 + index * 10} 1! #{110 + index * 10} 0!").join(" ")
  (silent_at, exit_code) = each<(Int, u8)>((177, 0), (178, 1))
  changes = "#0 z! 1% #3 0! #100 0% {tone} #165 1! #167 1% #{silent_at} 0! #300"
  expect_exit_code(sheet, dump_of("1ms", changes, buzzer_and_button), exit_code)
}

test "the README's doorbell passes with a bouncing button, with `glitch` or not" with scenarios {
  sheet = readme_example("doorbell") + each("", "glitch button 1ms")
  press = "#100000 0% #100020 1! #100300 1% #100700 0% #101200 1% #101500 0%"
  tone = List.filled_by(6, index => "#{105020 + index * 10000} 0! #{110020 + index * 10000} 1!")
  release = "#162000 1% #162020 0! #162400 0% #162900 1%"
  changes = "#0 0! 1% {press} {tone.join(" ")} {release} #300000"
  expect_exit_code(sheet, dump_of("1us", changes, buzzer_and_button), 0)
}
