// The part of an axis that a pane shows, in milliseconds.

const narrowest = 2000

pub data Span { from: Int, to: Int } where from < to

pub fn Span.width(self) -> Int { @to - @from }

pub fn Span.has(self, value: Int) -> Bool { @from <= value <= @to }

pub fn Span.meets(self, from: Int, to: Int) -> Bool { from < @to and to > @from }

// How far across the pane a value is, where the pane runs from 0 to 1.
pub fn Span.fraction(self, value: Int) -> F64 { F64(value - @from) / F64(@width()) }

pub fn Span.value_at(self, fraction: F64) -> Int {
  @from + (fraction * F64(@width())).round().to_int_clamped(0, @width())
}

pub fn Span.can_narrow(self) -> Bool { @width() > narrowest }

// The span inside this one that's nearest to the one asked for.
pub fn Span.fit(self, from: Int, to: Int) -> Span {
  claim @from <= result.from and result.to <= @to
  claim if @from <= from and to <= @to { result.from <= from and to <= result.to or from > to }

  width = min(max(to - from, narrowest), @width())
  start = (from - (width - (to - from)) / 2).clamp(@from, @to - width)
  Span { from: start, to: start + width }
}

// Zooms by `scale` and pans, so that what was at the fraction `grabbed` comes to be at `dropped`.
pub fn Span.moved(self, bounds: Span, grabbed: F64, dropped: F64, scale: F64) -> Span {
  width =
    (F64(@width()) / scale).round().to_int_clamped(min(narrowest, bounds.width()), bounds.width())
  start = F64(@from) + grabbed * F64(@width()) - dropped * F64(width)
  from = start.round().to_int_clamped(bounds.from, bounds.to - width)
  Span { from, to: from + width }
}

const tick_seconds = [1, 2, 5, 10, 15, 30, 60, 120, 300, 600, 900, 1800, 3600, 7200, 14_400]

// The smallest round number of seconds that divides `length` into no more than `most` parts.
pub fn round_step(length: Int, most: Int) -> Int {
  (tick_seconds.first_where(seconds => seconds * 1000 * most >= length) else 21_600) * 1000
}

// The values to label, which are round once `offset` is added to them.
pub fn Span.ticks(self, most: Int, offset: Int = 0) -> List<Int> {
  step = round_step(@width(), most)
  var ticks = List<Int>(), tick = (@from + offset).ceil_div(step) * step - offset
  while tick <= @to {
    ticks.push(tick)
    tick += step
  }

  ticks
}
