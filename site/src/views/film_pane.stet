import ../charts/film_lane { cells }
import ../charts/ribbon { Ribbon }
import ../charts/shapes
import ../desk
import ../focus
import ../moment
import ../units
import ./pane { CursorLine, Lane, PaneHeading, Surface, Ticks }
import ../rules/freeze { Cause }

pub view FilmPane() {
  live span = focus.film_span
  live qualities = desk.analysis.session.qualities
  live range = "{units.film_time(@span.from)} to {units.film_time(@span.to)}"

  <section class="film-pane">
    <Surface axis={:film} label="The session by position in the film">
      <Lane
        class="pieces"
        style.height="{max(@qualities.size, 2) * 21}px"
        guides={film_lane.row_guides(@qualities)}
      >
        <path
          class="toned fate-watched"
          d={cells(desk.analysis.accounts, @qualities, @span, it => it == :watched)}
        />
        <path
          class="toned fate-waiting"
          d={cells(desk.analysis.accounts, @qualities, @span, it => it == :waiting)}
        />
        <path
          class="toned fate-discarded"
          d={cells(desk.analysis.accounts, @qualities, @span, it => it.is_discarded())}
        />
      </Lane>
      <Lane class="cursor">
        <path
          class="in-reserve"
          d={shapes.box(@span, moment.position, moment.position + moment.reserve)}
        />
        <CursorLine span={@span} value={moment.position}/>
      </Lane>
    </Surface>
    <Ticks axis={:film} span={@span}/>
    <PaneHeading axis={:film} span={@span} title="By the film" range={@range}/>
  </section>
}

pub view RibbonLane() {
  live ribbon = Ribbon { clock: focus.clock_span, film: focus.film_span }

  <Lane class="ribbon">
    <path class="playing" d={@ribbon.bands(desk.analysis.stretches, it => it is :playing(_))}/>
    <path class="threads" d={@ribbon.threads(desk.analysis.stretches)}/>
    <path class="paused" d={@ribbon.bands(desk.analysis.stretches, it => it == :paused)}/>
    for cause in Cause.all {
      <path class="toned cause-{cause.name}" d={@ribbon.freezes(desk.analysis.freezes, cause)}/>
    }
    if focus.clock_span.has(moment.clock) {
      <path class="cursor-line" d={@ribbon.thread(moment.clock, moment.position)}/>
    }
  </Lane>
}

pub view Legend() {
  <footer class="legend">
    <p>
      <span class="keyed fate-watched">"Watched"</span>
      <span class="keyed fate-discarded">"Discarded"</span>
      <span class="keyed fate-waiting">"Still waiting"</span>
      <span class="keyed is-paused">"Paused"</span>
    </p>
    <p>
      "The ribbon joins each moment to its place in the film. To zoom, double-click, pinch or Ctrl + scroll. Drag to pan."
    </p>
  </footer>
}
