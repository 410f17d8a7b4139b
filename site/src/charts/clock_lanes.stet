// The three lanes that are drawn against the clock: the line's speed, the reserve and the screen.
import ../rules/playback { Screen, Stretch }
import ../rules/reserve { Level }
import ../rules/session { Amounts, Download, Film, Quality, Session }
import ./shapes { Guide, box, lane_height, lane_width, point, x_of }
import ./span { Span, round_step }
import ../rules/freeze { Freeze }

// Speeds are on a logarithmic scale, since qualities go up by multiples.
pub data SpeedScale { lowest: F64, highest: F64 }

pub fn speed_scale(session: Session) -> SpeedScale {
  speeds = session.qualities.map(it => Int(it.kbps)) + session.downloads().map(it => it.kbps())
  SpeedScale {
    lowest: F64(session.smallest_quality().kbps) / 4.0,
    highest: F64(speeds.max() else 1) * 1.25,
  }
}

// A request that brought nothing still gets a stub.
pub fn SpeedScale.y_of(self, kbps: Int) -> F64 {
  height = (max(F64(kbps), @lowest) / @lowest).ln() / (@highest / @lowest).ln()
  lane_height * (1.0 - max(height, 0.06))
}

// The guides go from the top, leaving out any that would crowd the one above.
pub fn SpeedScale.guides(self, qualities: [Quality]) -> List<Guide> {
  var guides = List<Guide>()
  for quality in qualities.sorted_by(it => -it.kbps) {
    y = @y_of(quality.kbps)
    if y - (guides.last()?.y else -100.0) >= 11.0 { guides.push(Guide { label: quality.name, y }) }
  }

  guides
}

pub fn speed_bars(downloads: [Download], scale: SpeedScale, span: Span) -> Text {
  downloads
    .map(it => box(span, it.requested, it.finished, top: scale.y_of(it.kbps()), gap: 0.7))
    .join("")
}

// A dash for each request, at the speed that its quality needs.
pub fn needed_speeds(downloads: [Download], scale: SpeedScale, span: Span) -> Text {
  downloads
    .filter(it => span.meets(it.requested, it.finished))
    .map(
      it => "M{point(x_of(span, it.requested), scale.y_of(it.quality.kbps))}H{x_of(span, it.finished).to_fixed(1)}"
    )
    .join("")
}

// The top of the reserve's lane. It stays the same as the pane is zoomed, so heights compare.
pub fn reserve_ceiling(levels: [Level], amounts: Amounts) -> Int {
  most = max(levels.map(level => level.reserve).max() else 0, 4000)
  max(most, max(amounts.to_start, amounts.to_refill)) * 11 / 10
}

fn reserve_y(reserve: Int, ceiling: Int) -> F64 {
  lane_height * (1.0 - F64(reserve) / F64(ceiling))
}

pub fn reserve_guides(ceiling: Int) -> List<Guide> {
  step = round_step(ceiling, 4)
  var guides = List<Guide>(), reserve = step
  while reserve * 100 <= ceiling * 95 {
    label = if step < 60_000 { "{reserve / 1000} s" } else { "{reserve / 60_000} min" }
    guides.push(Guide { label, y: reserve_y(reserve, ceiling) })
    reserve += step
  }

  guides
}

// A line across the lane, at the height of one of the player's amounts.
pub fn amount_mark(amount: Int, ceiling: Int) -> Text {
  "M{point(0.0, reserve_y(amount, ceiling))}H{lane_width.to_fixed(1)}"
}

// The line takes in one corner beyond each edge, so that it reaches them.
pub fn reserve_area(levels: [Level], ceiling: Int, span: Span) -> Text {
  first = max(levels.partition_point(level => level.clock < span.from) - 1, 0)
  last = min(levels.partition_point(level => level.clock <= span.to), levels.size - 1)
  corners = levels[first..last + 1].map(
    it => "L{point(x_of(span, it.clock), reserve_y(it.reserve, ceiling))}"
  )
  (left, right) = (x_of(span, levels[first].clock), x_of(span, levels[last].clock))
  "M{point(left, lane_height)}{corners.join("")}L{point(right, lane_height)}Z"
}

// The times at which the screen did something. Neighbors are joined, so that no seam shows.
pub fn screen_boxes(stretches: [Stretch], span: Span, is_wanted: fn(Screen) -> Bool) -> Text {
  var runs = List<Span>()
  for stretch in stretches {
    if not is_wanted(stretch.screen) { continue }
    if runs.last()?.to == stretch.from {
      runs[runs.size - 1].to = stretch.to
    } else {
      runs.push(Span { from: stretch.from, to: stretch.to })
    }
  }

  runs.map(run => box(span, run.from, run.to)).join("")
}

// The times at which the picture was frozen with some reserve.
pub fn refill_boxes(freezes: [Freeze], film: Film, span: Span) -> Text {
  freezes.filter_map(freeze => box(span, try freeze.refills_from(film), freeze.to)).join("")
}
