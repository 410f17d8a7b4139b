import ../charts/clock_lanes { screen_boxes }
import ../charts/flags { place_flags }
import ../charts/shapes
import ../desk
import ../focus
import ../moment
import ../units
import ../wording
import ./pane { CursorLine, Lane, PaneHeading, Surface, Ticks }
import ../rules/freeze { Cause }

pub view ClockPane() {
  live span = focus.clock_span
  live range = "{units.time_of_day(desk.log.start + @span.from)} to {units.time_of_day(desk.log.start + @span.to)}"

  <section class="clock-pane">
    <PaneHeading axis={:clock} span={@span} title="By the clock" range={@range}/>
    <Ticks axis={:clock} span={@span} offset={desk.log.start}/>
    <Flags/>
    <Surface axis={:clock} label="The session by clock time">
      <Lane class="bands"><FreezeBands/></Lane>
      <RefillStripes/>
      <SpeedLane/>
      <ReserveLane/>
      <div class="strip"><ScreenLane/><RefillStripes/></div>
      <Lane class="cursor"><CursorLine span={@span} value={moment.clock}/></Lane>
    </Surface>
  </section>
}

view FreezeBands() {
  for cause in Cause.all {
    <path
      class="toned cause-{cause.name}"
      d={shapes.freeze_bands(desk.analysis.freezes, cause, focus.clock_span)}
    />
  }
}

// These are laid over a freeze's color. They have a lane of their own, so that they aren't
// stretched.
view RefillStripes() {
  if not desk.analysis.session.amounts.are_zero() {
    <Lane class="refilling">
      <path
        d={clock_lanes.refill_boxes(
          desk.analysis.freezes, desk.analysis.session.film, focus.clock_span,
        )}
      />
    </Lane>
  }
}

view SpeedLane() {
  live scale = clock_lanes.speed_scale(desk.analysis.session)
  live downloads = desk.analysis.session.downloads()
  live failed = @downloads.filter(it => it.outcome == :failed)
  live others = @downloads.filter(it => it.outcome != :failed)

  <p class="caption">
    <b>"Speed of each download"</b>
    <span class="dash-key">"What its quality needs"</span>
    <span class="keyed cause-outage">"Failed"</span>
  </p>
  <Lane class="speed" guides={@scale.guides(desk.analysis.session.qualities)}>
    <path class="bars" d={clock_lanes.speed_bars(@others, @scale, focus.clock_span)}/>
    <path class="bars failed" d={clock_lanes.speed_bars(@failed, @scale, focus.clock_span)}/>
    <path class="needed" d={clock_lanes.needed_speeds(@downloads, @scale, focus.clock_span)}/>
  </Lane>
}

view ReserveLane() {
  live amounts = desk.analysis.session.amounts
  live ceiling = clock_lanes.reserve_ceiling(desk.analysis.levels, @amounts)

  <p class="caption">
    <b>"Film held in reserve"</b>
    if not @amounts.are_zero() {
      <span class="dash-key to-start">"{units.exact_seconds(@amounts.to_start)} to start"</span>
      <span class="dash-key to-refill">"{units.exact_seconds(@amounts.to_refill)} to refill"</span>
      <span class="keyed is-refilling">"Refilling"</span>
    }
  </p>
  <Lane class="reserve" guides={clock_lanes.reserve_guides(@ceiling)}>
    <path
      class="area"
      d={clock_lanes.reserve_area(desk.analysis.levels, @ceiling, focus.clock_span)}
    />
    if not @amounts.are_zero() {
      <path class="amount to-start" d={clock_lanes.amount_mark(@amounts.to_start, @ceiling)}/>
      <path class="amount to-refill" d={clock_lanes.amount_mark(@amounts.to_refill, @ceiling)}/>
    }
  </Lane>
}

view ScreenLane() {
  live span = focus.clock_span

  <Lane class="screen">
    <path
      class="playing"
      d={screen_boxes(desk.analysis.stretches, @span, it => it is :playing(_))}
    />
    <path class="paused" d={screen_boxes(desk.analysis.stretches, @span, it => it == :paused)}/>
    <FreezeBands/>
  </Lane>
}

view Flags() {
  live flag_width = max(22, 12 + 7 * "{desk.analysis.freezes.size}".size)
  live flags = place_flags(
    desk.analysis.freezes,
    focus.clock_span,
    focus.chosen,
    F64(@flag_width) / F64(pane.pane_width),
  )

  <div class="flags">
    for flag in @flags {
      hides = if flag.hidden == 0 { "" } else { ", hiding {flag.hidden} more" }
      <button
        class="cause-{flag.cause.name}"
        style.left="{flag.fraction * 100.0}%"
        aria-label="Freeze {flag.index + 1}: {wording.cause_name(flag.cause)}{hides}"
        data-tip={
          if flag.hidden > 0 {
            some("Zoom in to see {flag.hidden.with_noun("more freeze", "more freezes")}")
          } else {
            none
          }
        }
        aria-pressed={flag.index == focus.chosen}
        on.click={focus.choose(flag.index)}
      >
        "{flag.index + 1}"
        if flag.hidden > 0 { <small>"+{flag.hidden}"</small> }
      </button>
    }
  </div>
}
