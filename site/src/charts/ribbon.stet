// The ribbon between the panes joins each moment on the clock, along its top, to the position that
// was showing, along its bottom. So a freeze narrows to a point, and a jump leaves a gap.
import ../rules/blame { Cause, Freeze }
import ../rules/playback { Screen, Stretch }
import ./shapes { lane_height, point, x_of }
import ./span { Span }

// Beyond this many pieces, their threads would run together.
const most_threads = 250

pub data Ribbon { clock: Span, film: Span }

// A curve from one edge of the ribbon to the other, without its starting point.
fn curve(from_x: F64, to_x: F64, to_y: F64) -> Text {
  middle = lane_height / 2.0
  "C{point(from_x, middle)} {point(to_x, middle)} {point(to_x, to_y)}"
}

pub fn Ribbon.thread(self, clock: Int, position: Int) -> Text {
  top = x_of(@clock, clock)
  "M{point(top, 0.0)}{curve(top, x_of(@film, position), lane_height)}"
}

// The band for some clock time, which began at `position` and either moved on or stood still.
fn Ribbon.band(self, from: Int, to: Int, position: Int, is_moving: Bool) -> Text {
  if not @clock.meets(from, to) { return "" }
  (left, right) = (max(from, @clock.from), min(to, @clock.to))
  (first, last) = if is_moving {
    (position + left - from, position + right - from)
  } else {
    (position, position)
  }

  foot = x_of(@film, last)
  "{@thread(left, first)}H{foot.to_fixed(1)}{curve(foot, x_of(@clock, right), 0.0)}Z"
}

// Stretches that run on from each other share a band, which keeps a long session quick to draw.
pub fn Ribbon.bands(self, stretches: [Stretch], is_wanted: fn(Screen) -> Bool) -> Text {
  var runs = List<Stretch>()
  for stretch in stretches {
    if not is_wanted(stretch.screen) { continue }
    if runs.last() is some(run)
        and run.to == stretch.from
        and run.position_at(run.to) == stretch.position {
      runs[runs.size - 1].to = stretch.to
    } else {
      runs.push(stretch)
    }
  }

  runs.map(run => @band(run.from, run.to, run.position, run.screen is :playing(_))).join("")
}

pub fn Ribbon.freezes(self, freezes: [Freeze], cause: Cause) -> Text {
  freezes
    .filter(it => it.reason.cause() == cause)
    .map(it => @band(it.from, it.to, it.position, false))
    .join("")
}

pub fn Ribbon.threads(self, stretches: [Stretch]) -> Text {
  shown = stretches.filter(it => it.screen is :playing(_) and @clock.has(it.from))
  if shown.size > most_threads { return "" }
  shown.map(it => @thread(it.from, it.position)).join("")
}
