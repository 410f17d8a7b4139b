// The numbered flags above the clock.
import ../rules/blame { Cause, Freeze }
import ./span { Span }

pub data Flag { key index: Int, cause: Cause, fraction: F64 }

// Where flags would be nearer than `spacing`, the chosen freeze keeps its own, and then the
// longest.
pub fn place_flags(freezes: [Freeze], span: Span, chosen: Int?, spacing: F64) -> List<Flag> {
  var in_view = List<Int>()
  for index, freeze in freezes {
    if span.meets(freeze.from, freeze.to) { in_view.push(index) }
  }

  var flags = List<Flag>()
  for index in in_view.sorted_by(it => (it != chosen, -freezes[it].duration())) {
    freeze = freezes[index]
    fraction = span.fraction((max(freeze.from, span.from) + min(freeze.to, span.to)) / 2)
    if flags.all(flag => (flag.fraction - fraction).abs() >= spacing) {
      flags.push(Flag { index, cause: freeze.reason.cause(), fraction })
    }
  }

  flags.sorted_by(flag => flag.index)
}
