import icons { Icon }
import ../charts/race { race_for }
import ../desk
import ../focus
import ../wording
import ../rules/freeze { Freeze }

pub view FreezeCard() {
  <section class="panel freeze-card" aria-label="The chosen freeze">
    if focus.chosen is some(index) and desk.analysis.freezes.get(index) is some(freeze) {
      <Verdict index={index} freeze={freeze}/>
    } else {
      <h3>"No freeze to explain"</h3>
      <p class="muted">{wording.why_no_freeze(desk.analysis)}</p>
    }
  </section>
}

view Verdict(index: Int, freeze: Freeze) {
  live count = desk.analysis.freezes.size
  live cause = freeze.reason.cause()

  <div class="verdict-body cause-{@cause.name}">
    <header>
      <span class="cause">{wording.cause_name(@cause)}</span>
      <span class="count muted">"{index + 1} of {@count}"</span>
      <button
        class="ghost icon small"
        aria-label="Zoom to this freeze"
        data-tip="Zoom to this freeze"
        on.click={focus.frame_chosen()}
      >
        <Icon name={icons.scan_search}/>
      </button>
      <button
        class="ghost icon small"
        aria-label="Previous freeze"
        data-tip="Previous freeze"
        disabled={@count == 1}
        on.click={focus.step(-1)}
      >
        <Icon name={icons.chevron_left}/>
      </button>
      <button
        class="ghost icon small"
        aria-label="Next freeze"
        data-tip="Next freeze"
        disabled={@count == 1}
        on.click={focus.step(1)}
      >
        <Icon name={icons.chevron_right}/>
      </button>
    </header>
    <div aria-live="polite">
      <h3>{wording.headline(freeze.reason)}</h3>
      <p class="when muted">{wording.when(freeze, desk.log.start)}</p>
    </div>
    <p class="explanation">{wording.explanation(desk.analysis, freeze)}</p>
    if freeze.parts.any(part => not part.attempts.is_empty()) { <RaceChart freeze={freeze}/> }
    <p class="advice muted">{wording.advice(freeze)}</p>
  </div>
}

view RaceChart(freeze: Freeze) {
  live race = race_for(desk.analysis.session, freeze)

  <figure>
    <ul class="race" class.in-parts={freeze.parts.size > 1}>
      for i, runner in @race.runners key i {
        <li class="runner-{runner.kind.name}">
          if freeze.parts.size > 1 { <span class="piece muted">"Piece {runner.piece}"</span> }
          <span class="label">{runner.label}</span>
          <span class="track">
            <Bar
              class="frozen"
              from={@race.span.fraction(freeze.from)}
              to={@race.span.fraction(freeze.to)}
            />
            <Bar
              class="run"
              from={@race.span.fraction(runner.from)}
              to={@race.span.fraction(runner.to)}
            />
          </span>
          <span class="result">{runner.result}</span>
        </li>
      }
    </ul>
    <figcaption class="muted">
      "Requests for {wording.pieces_of(freeze.parts)}, with the freeze shaded."
      if freeze.parts.size > 1 { " Each piece is timed from when the wait for it began." }
      if @race.left_out > 0 { " {@race.left_out} earlier not shown." }
    </figcaption>
  </figure>
}

view Bar(from: F64, to: F64, ...i) {
  <i
    style.left="{(from * 100.0).round_to(1)}%"
    style.width="{((to - from) * 100.0).round_to(1)}%"
    ...
  ></i>
}
