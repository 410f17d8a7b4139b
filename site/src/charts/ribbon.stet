// The ribbon between the panes joins each moment on the clock, along its top, to the position that
// was showing, along its bottom. So a freeze narrows to a point, and a jump leaves a gap.
import ../rules/playback { Screen, Stretch }
import ./shapes { lane_height, point, x_of }
import ./span { Span }
import ../rules/freeze { Cause, Freeze }

// Beyond this many pieces, their threads would run together.
const most_threads = 250

// More bands than this couldn't be told apart, and take a browser very long to paint if they cross.
const most_bands = 1000

pub data Ribbon { clock: Span, film: Span }

// A curve from one edge of the ribbon to the other, without its starting point.
fn curve(from_x: F64, to_x: F64, to_y: F64) -> Text {
  middle = lane_height / 2.0
  "C{point(from_x, middle)} {point(to_x, middle)} {point(to_x, to_y)}"
}

pub fn Ribbon.thread(self, clock: Int, position: Int) -> Text {
  top = x_of(@clock, clock)
  "M{point(top, 0.0)}{curve(top, x_of(@film, position), lane_height)}"
}

// Some clock time, which began at `position` and either moved on or stood still.
data Band { from: Int, to: Int, position: Int, is_moving: Bool }

fn Ribbon.outline(self, band: Band) -> Text {
  Band { from, to, position, is_moving } = band
  (left, right) = (max(from, @clock.from), min(to, @clock.to))
  (first, last) = if is_moving {
    (position + left - from, position + right - from)
  } else {
    (position, position)
  }

  foot = x_of(@film, last)
  "{@thread(left, first)}H{foot.to_fixed(1)}{curve(foot, x_of(@clock, right), 0.0)}Z"
}

// Where there are too many bands, only the longest that begins in each column is drawn.
fn Ribbon.path(self, bands: [Band]) -> Text {
  in_view = bands.filter(it => @clock.meets(it.from, it.to))
  if in_view.size <= most_bands { return in_view.map(it => @outline(it)).join("") }

  var longest = Map<Int, Band>()
  for band in in_view {
    edit kept =
      longest.get_or_insert(max(band.from - @clock.from, 0) * most_bands / @clock.width(), band)
    if band.to - band.from > kept.to - kept.from { kept = band }
  }

  longest.values().map(it => @outline(it)).join("")
}

// Stretches that run on from each other share a band, which keeps a long session quick to draw.
pub fn Ribbon.bands(self, stretches: [Stretch], is_wanted: fn(Screen) -> Bool) -> Text {
  var runs = List<Stretch>()
  for stretch in stretches {
    if not is_wanted(stretch.screen) { continue }
    if runs.last() is some(run)
        and run.to == stretch.from
        and run.position_at(run.to) == stretch.position {
      runs[runs.size - 1].to = stretch.to
    } else {
      runs.push(stretch)
    }
  }

  @path(runs.map(run => {
    Band {
      from: run.from,
      to: run.to,
      position: run.position,
      is_moving: run.screen is :playing(_),
    }
  }))
}

pub fn Ribbon.freezes(self, freezes: [Freeze], cause: Cause) -> Text {
  bands = freezes
    .filter(it => it.reason.cause() == cause)
    .map(it => Band { from: it.from, to: it.to, position: it.position, is_moving: false })
  @path(bands)
}

pub fn Ribbon.threads(self, stretches: [Stretch]) -> Text {
  shown = stretches.filter(it => it.screen is :playing(_) and @clock.has(it.from))
  if shown.size > most_threads { return "" }
  shown.map(it => @thread(it.from, it.position)).join("")
}
