// What the engineer is looking at within the open session.
import ./charts/linking
import ./charts/span { Span }
import ./desk
import ./moment
import ./rules/session { Ms }

pub type Axis = clock | film

// Only the axis that was last moved is kept, and the other follows from it.
var zoom: (Axis, Span)? = none

pub live whole_clock = linking.whole_clock(desk.analysis)
pub live whole_film = linking.whole_film(desk.analysis)

pub live clock_span = match @zoom {
  none => @whole_clock
  some((:clock, span)) => span
  some((:film, span)) => linking.clock_for(desk.analysis, span)
}

pub live film_span = match @zoom {
  none => @whole_film
  some((:clock, span)) => linking.film_for(desk.analysis, span)
  some((:film, span)) => span
}

pub live is_zoomed = @zoom is not none

var picked: Int? = none

// The freeze that's being explained, which is the longest until another is picked.
pub live chosen: Int? = if @picked is none { desk.analysis.longest_freeze() } else { @picked }

pub fn start_over() {
  @zoom = none
  @picked = none
  moment.release()
}

pub fn show_all() { @zoom = none }

// What was at the fraction `grabbed` across the pane comes to be at `dropped`.
pub fn move_axis(axis: Axis, grabbed: F64, dropped: F64, scale: F64) {
  (span, whole) = if axis == :clock {
    (@clock_span, @whole_clock)
  } else {
    (@film_span, @whole_film)
  }

  moved = span.moved(whole, grabbed, dropped, scale)
  if scale == 1.0 and moved == span { return }
  @zoom = if moved == whole { none } else { (axis, moved) }
}

pub fn zoom_by(axis: Axis, scale: F64) {
  if scale == 0.0 { show_all() } else { move_axis(axis, 0.5, 0.5, scale) }
}

pub fn choose(index: Int) {
  @picked = index
  moment.release()
}

// Goes on to a neighboring freeze, and brings it into view.
pub fn step(by_count: Int) {
  choose(((@chosen else return) + by_count).floor_mod(desk.analysis.freezes.size))
  if @is_zoomed { frame_chosen() }
}

// The frame leaves room before the freeze, to show the reserve running out.
pub fn frame_chosen() {
  freeze = desk.analysis.freezes[@chosen else return]
  span = @whole_clock.fit(freeze.from - 35_000, freeze.to + 10_000)
  @zoom = if span == @whole_clock { none } else { (:clock, span) }
}

// Keeps the cursor in view as it moves, and explains any freeze that it comes to.
pub fn follow(clock: Ms) {
  if desk.analysis.freeze_at(clock) is some(index) { @picked = index }
  if not @clock_span.has(clock) { move_axis(:clock, @clock_span.fraction(clock), 0.1, 1.0) }
}
