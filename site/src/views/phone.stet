// What the viewer saw at the moment under the cursor.
import icons { Icon }
import ../desk
import ../moment { Pace }
import ../units
import ./scene { Scene }

pub view Phone() {
  live ledger = desk.analysis.ledger_at(moment.clock)

  <section class="panel phone" aria-label="The viewer's screen">
    <Screen/>
    <Controls/>
    <dl class="readings">
      <div><dt>"Reserve"</dt><dd>{units.duration(moment.reserve)}</dd></div>
      <div><dt>"Watched"</dt><dd>{units.size(@ledger.watched)}</dd></div>
      <div><dt>"Discarded"</dt><dd>{units.size(@ledger.discarded())}</dd></div>
      <div><dt>"Waiting"</dt><dd>{units.size(@ledger.waiting)}</dd></div>
    </dl>
  </section>
}

view Screen() {
  live screen = moment.stretch.screen
  live state = match @screen {
    :playing(download) => "Playing in {download.quality.name}"
    :paused => "Paused"
    :stalled if moment.freeze is none => "Starting"
    :stalled => if desk.analysis.is_refilling_at(moment.clock) { "Refilling" } else { "Frozen" }
    :over => "The end"
  }

  live blur = if @screen is :playing(download) { blur_for(download.quality.kbps) } else { 0.0 }

  <div class="glass">
    <div style.filter="blur({@blur}px)"><Scene position={moment.position}/></div>
    if @screen is not :playing(_) {
      <div class="veil">
        if @screen == :stalled { <span class="wheel"></span> }
        if @screen == :paused { <Icon name={icons.pause}/> }
      </div>
    }
    <p class="overlay">
      <span>{@state}</span>
      <span>
        "{units.film_time(moment.position)} / {units.film_time(desk.analysis.session.film.length)}"
      </span>
    </p>
  </div>
}

// A poorer quality is drawn softer. This is only an impression.
fn blur_for(kbps: Int) -> F64 { (700.0 / F64(kbps) - 0.3).clamp(0.0, 3.0) }

view Controls() {
  live time = units.time_of_day(desk.log.start + moment.clock)
  live end = desk.analysis.session.end
  live second: Int = if moment.clock == @end { @end.ceil_div(1000) } else { moment.clock / 1000 }

  <div class="controls">
    <button
      class="icon small"
      aria-label={if moment.is_replaying { "Stop the replay" } else { "Replay" }}
      on.click={moment.toggle_replay()}
    >
      <Icon name={if moment.is_replaying { icons.pause } else { icons.play }}/>
    </button>
    <input
      type="range"
      aria-label="Moment"
      aria-valuetext={@time}
      min="0"
      max={@end.ceil_div(1000)}
      value={@second}
      on.input={moment.go_to(value * 1000)}
    />
    <span class="time">{@time}</span>
    <select aria-label="Replay speed" value={moment.pace} on.change={moment.set_pace(value)}>
      for pace in Pace.all { <option value={pace.name}>"{pace.times}×"</option> }
    </select>
  </div>
}
