// What makes a theory one of a kind that no village has. The examples needn't rule such a theory
// out, so the slate says so instead. Nothing here is handed a village, or even its examples.
import ./change { Change }
import ./setting { is_involved }

// Lines are counted from 0.
pub type Remark =
  | shared_letter(first: Size, second: Size, letter: u8)
  | involved_setting(line: Size)

spec fn lists(rule: Change, letter: u8) -> Bool {
  any shift in rule.shifts { shift.from == letter }
}

// The remark about the highest line that draws one, by its setting or with a line above it.
pub fn on(lines: [Change]) -> Remark? {
  claim if result is some(:shared_letter(first, second, letter)) {
    first < second < lines.size and lists(lines[first], letter) and lists(lines[second], letter)
  }

  claim if result is some(:involved_setting(line)) { is_involved(lines[line]) }

  // There's a remark whenever one applies.
  claim if result is none {
    every at, rule in lines {
      not is_involved(rule) and every earlier in 0..at {
        every shift in rule.shifts { not lists(lines[earlier], shift.from) }
      }
    }
  }

  for at, rule in lines {
    for earlier in 0..at {
      for shift in rule.shifts {
        if lines[earlier].shifts.any(other => other.from == shift.from) {
          return :shared_letter(earlier, at, shift.from)
        }
      }
    }

    if is_involved(rule) { return :involved_setting(at) }
  }

  none
}

pub fn Remark.text(self) -> Text {
  match self {
    :shared_letter(first, second, letter) =>
      "Lines {first + 1} and {second + 1} both act on {Char(letter)}. "
        + "No two changes in this language do that."
    :involved_setting(line) =>
      "No change in this language has a setting as involved as line {line + 1}'s."
  }
}
