// The numbered flags above the clock.
import ./span { Span }
import ../rules/freeze { Cause, Freeze }

// `hidden` counts the freezes that were too near this flag to have their own.
pub data Flag { key index: Int, cause: Cause, fraction: F64, hidden: Int = 0 }

// Where flags would be nearer than `spacing`, the chosen freeze keeps its own, and then the
// longest. Each of the others is counted by the nearest flag that crowds it out.
pub fn place_flags(freezes: [Freeze], span: Span, chosen: Int?, spacing: F64) -> List<Flag> {
  var in_view = List<Int>()
  for index, freeze in freezes {
    if span.meets(freeze.from, freeze.to) { in_view.push(index) }
  }

  var flags = List<Flag>()
  for index in in_view.sorted_by(it => (it != chosen, -freezes[it].duration())) {
    freeze = freezes[index]
    fraction = span.fraction((max(freeze.from, span.from) + min(freeze.to, span.to)) / 2)
    if nearest(flags, fraction, spacing) is some(crowding) {
      flags[crowding].hidden += 1
    } else {
      flags.push(Flag { index, cause: freeze.reason.cause(), fraction })
    }
  }

  flags.sorted_by(flag => flag.index)
}

// The flag that's nearest to `fraction`, if any is nearer than `spacing`.
fn nearest(flags: [Flag], fraction: F64, spacing: F64) -> Int? {
  var found: Int? = none, least = spacing
  for i, flag in flags {
    distance = (flag.fraction - fraction).abs()
    if distance < least { (found, least) = (i, distance) }
  }

  found
}
