// The parts that both panes are made of.
import extra/gestures { Motion }
import extra/zoomable/buttons { Buttons }
import ../charts/shapes { Guide }
import ../charts/span { Span }
import ../focus { Axis }
import ../moment
import ../units

var window_width = Window.size().0

task follow_window {
  loop {
    await Window.wait_for(["resize"])
    @window_width = Window.size().0
  }
}

// This is only an estimate, for deciding how many labels fit.
pub live pane_width =
  max(if @window_width < 1000 { @window_width - 60 } else { min(@window_width, 1600) - 460 }, 200)

pub view PaneHeading(axis: Axis, span: Span, title: Str, range: Str) {
  <header class="pane-heading" role="group" aria-label="Zoom {title.lower_ascii()}">
    <h2>{title}</h2>
    <span class="range muted">{range}</span>
    <div class="zoom-buttons">
      <Buttons
        can_zoom_in={span.can_narrow()}
        can_zoom_out={focus.is_zoomed}
        on.zoom={focus.zoom_by(axis, value)}
      />
    </div>
  </header>
}

// Takes the drags, pinches and keys that move an axis.
pub view Surface(axis: Axis, label: Str, children: view()) {
  var pointers = gestures.Pointers.new()
  var taps = gestures.Taps.new()

  fn follow(motion: Motion, width: F64) {
    focus.move_axis(axis, (motion.x - motion.dx) / width, motion.x / width, motion.scale)
  }

  fn move(event: PointerEvent) {
    if @pointers.move(event) is some(motion) {
      follow(motion, event.width)
    } else if not event.touch {
      moment.hover(axis, event.x / event.width)
    }
  }

  fn lift(event: PointerEvent) {
    if not @pointers.lift(event) { return }
    fraction = event.x / event.width
    moment.pin(axis, fraction)
    if @taps.is_double(event) { focus.move_axis(axis, fraction, fraction, 3.0) }
  }

  // The plain wheel, and the up and down arrows, are left to scroll the page.
  fn turn_wheel(event: PointerEvent) {
    motion = gestures.wheel(event)
    if motion.scale == 1.0 and motion.dx.abs() <= motion.dy.abs() { return }
    event.prevent_default()
    follow(motion, event.width)
  }

  fn press_key(event: KeyEvent) {
    motion = gestures.key(event, 1000.0, 1000.0) else return
    if motion.dy != 0.0 { return }
    event.prevent_default()
    if motion.scale == 0.0 { focus.show_all() } else { follow(motion, 1000.0) }
  }

  <div
    class="surface {axis.name}-surface"
    class.zoomed={focus.is_zoomed}
    role="group"
    aria-label={label}
    tabindex="0"
    on.pointerdown={if event.button == 0 { @pointers.press(event) }}
    on.pointermove={move(event)}
    on.pointerleave={moment.stop_hovering()}
    on.pointerup={lift(event)}
    on.pointercancel={@pointers.cancel(event)}
    on.wheel={turn_wheel(event)}
    on.keydown={press_key(event)}
  >
    children()
  </div>
}

pub view Lane(guides: List<Guide> = [], children: view(), ...div) {
  <div class="lane" ...>
    <svg viewBox="0 0 1000 100" preserveAspectRatio="none" aria-hidden="true">
      for i, guide in guides key i {
        <line class="guide" x1="0" x2="1000" y1={guide.y} y2={guide.y}/>
      }
      children()
    </svg>
    for i, guide in guides key i {
      <span class="guide-label" style.top="{guide.y}%">{guide.label}</span>
    }
  </div>
}

// `offset` is the time of day at which the clock's axis begins.
pub view Ticks(axis: Axis, span: Span, offset: Int = 0) {
  <div class="ticks" aria-hidden="true">
    for tick in span.ticks(@pane_width / 90, offset) {
      fraction = span.fraction(tick)
      label = if axis == :clock { units.time_of_day(offset + tick) } else { units.film_time(tick) }
      if (1.0 - fraction) * F64(@pane_width) >= label_width(label) {
        <span style.left="{fraction * 100.0}%">{label}</span>
      }
    }
  </div>
}

// This errs on the wide side, as `pane_width` does.
fn label_width(label: Str) -> F64 { 10.0 + 6.5 * F64(label.size) }

pub view CursorLine(span: Span, value: Int) {
  <path class="cursor-line" d="M{shapes.point(shapes.x_of(span, value), 0.0)}V100"/>
}
