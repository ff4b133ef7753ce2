// Boards that are drawn to be right or wrong, with buttons that bounce at random. These tests don't
// use the model, so they'd notice a rule that's wrong in both it and the program.
import random
import ../sheets
import ../submissions { mark_dump }
import ./generators { random_dump }

// From its first contact, a key bounces for up to 12 ticks, and then rests at the level `to`.
fn bouncing(edit rng: random.Rng, from: Str, to: Str, size: Int) -> Text {
  var key = ""
  for _ in 0..rng.below(4) {
    key.add(to.repeat(1 + rng.below(2)) + from.repeat(1 + rng.below(2)))
  }

  key + to.repeat(size - key.size)
}

// The key has 20 ticks of rest, then bounces, and is held until its 60th tick. The led rises
// `delay` ticks after the first contact, if at all. Returns the drawings of both.
fn bouncing_press(edit rng: random.Rng, delay: Int?) -> (Text, Text) {
  led = "0".repeat(20 + (delay else 40)).pad_end(60, '1')
  (led, "1".repeat(20) + bouncing(edit rng, from: "1", to: "0", size: 40))
}

test "however a button bounces, a prompt board passes and a slow or deaf one fails" (seed: u64) {
  var rng = random.new(seed)
  for _ in 0..20 {
    patience = rng.below(15)
    sheet = sheets.parse("""
      signal led port[1]
      signal key
      glitch key 9us
      delay key falling debounce {rng.below(60)}us led rising 0s to {patience * 3}us
      """)

    // A slow answer is too late even for the last of the bounces.
    var drawings: List<Text> = ["", ""], is_prompt = true
    for _ in 0..=rng.below(3) {
      delay: Int? = match rng.below(8) {
        0 => none
        1 => 13 + patience + rng.below(10)
        else => rng.below(patience + 1)
      }

      if not (delay is some(ticks) and ticks <= patience) { is_prompt = false }
      (led, key) = bouncing_press(edit rng, delay)
      drawings[0].add(led)
      drawings[1].add(key)
    }

    expect mark_dump(sheet, random_dump(edit rng, drawings, 0, "us").bytes).passes() == is_prompt
  }
}

// A correct doorbell sounds from a press's first contact to a release's. The others are one tick
// out: one sounds before the press, and one's last rise is 5 ticks before the release.
type Doorbell = correct | starts_early | dies_early

// The key has 5 ticks of rest, and then a press and a release that both bounce. The led's tone has
// a period of 4 ticks. Returns the drawings of both.
fn bouncing_ring(edit rng: random.Rng, doorbell: Doorbell) -> (Text, Text) {
  held = 30 + rng.below(12)
  press = bouncing(edit rng, from: "1", to: "0", size: held)
  release = bouncing(edit rng, from: "0", to: "1", size: 20)

  tone = "0".repeat(rng.below(4)) + "1100".repeat(11)
  led = match doorbell {
    :correct => "00000{tone[..held]}"
    :starts_early => "00001{tone[..held]}"
    :dies_early => "{"1100".repeat((held - 1) / 4)}0".pad_start(5 + held, '0')
  }

  (led.pad_end(held + 25, '0'), "11111{press}{release}")
}

test "however a button bounces, a doorbell passes exactly if it's correct" (seed: u64) {
  var rng = random.new(seed)
  for _ in 0..20 {
    when = "settle {rng.below(13)}us"
    sheet = sheets.parse("""
      signal led port[1]
      signal key
      glitch key 9us
      width led high 6us to 6us while key low {when}
      period led rising 12us to 12us nonstop while key low {when}
      level led low while key high {when}
      """)

    var drawings: List<Text> = ["", ""], is_correct = true
    for _ in 0..=rng.below(3) {
      doorbell = if rng.below(2) == 0 { Doorbell.correct } else { Doorbell.all[rng.below(3)] }
      if doorbell is not :correct { is_correct = false }
      (led, key) = bouncing_ring(edit rng, doorbell)
      drawings[0].add(led)
      drawings[1].add(key)
    }

    expect mark_dump(sheet, random_dump(edit rng, drawings, 0, "us").bytes).passes() == is_correct
  }
}
