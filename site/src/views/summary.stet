import ../desk
import ../units
import ../wording

pub view Summary() {
  live ledger = desk.analysis.ledger

  <section class="summary" aria-label="Summary">
    <div>
      <div class="title">
        <h1>{desk.log.title}</h1>
        if desk.is_sample { <span class="badge">"Made-up sample"</span> }
      </div>
      <p class="verdict">{wording.verdict(desk.analysis)}</p>
      if wording.warning(desk.analysis) is some(warning) {
        <p class="alert warning" role="alert">{warning}</p>
      }
      if wording.continued(desk.log.session) is some(continued) {
        <p class="continued">{continued}</p>
      }
      if wording.player(desk.log.session.amounts) is some(amounts) {
        <p class="amounts">{amounts}</p>
      }
      if not desk.log.note.is_empty() { <p class="note muted">{desk.log.note}</p> }
    </div>
    <dl class="figures">
      for share in desk.analysis.shares() {
        <div class="cause-{share.cause.name}" class.none={share.count == 0}>
          <dt class="keyed">{wording.cause_name(share.cause)}</dt>
          <dd>{units.duration(share.time)}</dd>
          <dd>{share.count.with_noun("freeze", "freezes")}</dd>
        </div>
      }
      <div>
        <dt>"Wait to start"</dt>
        <dd>
          if desk.analysis.wait_to_start() is some(wait) { {units.duration(wait)} } else { "Never" }
        </dd>
        <dd>"from {units.time_of_day(desk.log.start)}"</dd>
      </div>
      <div>
        <dt>"Never watched"</dt>
        <dd>{units.size(@ledger.unwatched())}</dd>
        <dd>"{units.percent(@ledger.unwatched(), @ledger.total())} of the data"</dd>
      </div>
    </dl>
  </section>
}
