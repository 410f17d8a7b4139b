// The moment under the cursor, which the phone shows and a replay moves along.
import ./charts/linking
import ./desk
import ./focus { Axis }
import ./rules/playback { stretch_at }
import ./rules/session { Ms }

pub table Pace | times: Int {
  real         | 1
  brisk        | 10
  fast         | 60
}

var pinned: Ms? = none
var hovered: Ms? = none
pub var is_replaying = false
pub var pace = Pace.brisk

// Until it's moved, the cursor rests in the chosen freeze.
live resting: Ms = if focus.chosen is some(index)
    and desk.analysis.freezes.get(index) is some(freeze) {
  (freeze.from + freeze.to) / 2
} else {
  desk.analysis.session.end / 2
}

pub live clock: Ms = @hovered else (@pinned else @resting)
pub live stretch = stretch_at(desk.analysis.stretches, @clock)
pub live position = @stretch.position_at(@clock)
pub live reserve = desk.analysis.reserve_at(@clock)
pub live freeze = desk.analysis.freeze_at(@clock)

pub fn release() {
  @pinned = none
  @hovered = none
  @is_replaying = false
}

pub fn go_to(clock: Int) {
  within = clock.clamp(0, desk.analysis.session.end)
  @pinned = within
  @hovered = none
  focus.follow(within)
}

// A part of the film that was never played has no moment.
fn clock_under(axis: Axis, fraction: F64) -> Ms? {
  if axis == :clock { return focus.clock_span.value_at(fraction) }
  Ms.of(
    try linking.when_played(desk.analysis, focus.film_span.value_at(fraction), focus.clock_span)
  )
}

pub fn pin(axis: Axis, fraction: F64) {
  if clock_under(axis, fraction) is some(clock) { go_to(clock) }
}

pub fn hover(axis: Axis, fraction: F64) {
  if not @is_replaying { @hovered = clock_under(axis, fraction) }
}

pub fn stop_hovering() { @hovered = none }

pub fn set_pace(chosen: Pace) { @pace = chosen }

// A replay goes on from the cursor if that was placed, and otherwise from the left of the pane.
pub fn toggle_replay() {
  @is_replaying = not @is_replaying
  if not @is_replaying { return }
  from = @pinned else focus.clock_span.from
  go_to(if from == desk.analysis.session.end { 0 } else { from })
}

task replay {
  run while @is_replaying

  var last_frame = await Window.next_frame()
  loop {
    now = await Window.next_frame()

    // A hidden tab gets no frames, and shouldn't leap ahead when it's shown again.
    elapsed = (now.round() - last_frame.round()).to_int_clamped(0, 250)
    last_frame = now
    go_to((@pinned else 0) + elapsed * @pace.times)
    if @pinned == desk.analysis.session.end { @is_replaying = false }
  }
}
