// Path data for the panes. Each lane is drawn 1000 wide and 100 high, and stretched to fit.
import ./span { Span }
import ../rules/freeze { Cause, Freeze }

pub const lane_width = 1000.0
pub const lane_height = 100.0

// Even the shortest freeze has to show.
const thinnest = 0.8

pub fn x_of(span: Span, value: Int) -> F64 { span.fraction(value) * lane_width }

pub fn point(x: F64, y: F64) -> Text { "{x.to_fixed(1)} {y.to_fixed(1)}" }

// A box between two values on the axis, or nothing if it's out of view. `gap` sets it apart from
// the next, if it's wide enough to spare that.
pub fn box(
  span: Span,
  from: Int,
  to: Int,
  top: F64 = 0.0,
  bottom: F64 = lane_height,
  gap: F64 = 0.0,
) -> Text {
  if from > span.to or to < span.from { return "" }
  left = x_of(span, max(from, span.from))
  width = x_of(span, min(to, span.to)) - left
  right = left + (if width > 3.0 * gap + thinnest { width - gap } else { max(width, thinnest) })
  "M{point(left, top)}H{right.to_fixed(1)}V{bottom.to_fixed(1)}H{left.to_fixed(1)}Z"
}

pub fn freeze_bands(freezes: [Freeze], cause: Cause, span: Span) -> Text {
  freezes.filter(it => it.reason.cause() == cause).map(it => box(span, it.from, it.to)).join("")
}

// A labeled line across a lane.
pub data Guide { label: Text, y: F64 }
