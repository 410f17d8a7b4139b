// The findings as plain text, to paste into the ticket.
import ./logs/reader { SessionLog }
import ./rules/analysis { Analysis }
import ./units
import ./wording

pub fn report(log: SessionLog, analysis: Analysis, naira_per_gb: Int) -> Text {
  heading = "{log.title}, {units.time_of_day(log.start)} to {units.time_of_day(log.start + log.session.end)}"
  var lines: List<Text> = [heading, wording.verdict(analysis)]
  if wording.warning(analysis) is some(warning) { lines.push(warning) }
  if wording.continued(log.session) is some(continued) { lines.push(continued) }
  if wording.player(log.session.amounts) is some(amounts) { lines.push(amounts) }
  if wording.wait_to_start(analysis) is some(wait) { lines.push(wait) }
  if wording.failures_without_freeze(analysis) is some(failures) { lines.push(failures) }
  lines.push("")
  for index, freeze in analysis.freezes {
    cause = wording.cause_name(freeze.reason.cause())
    lines.push(
      "{index + 1}. {cause}: {wording.when(freeze, log.start)}. {wording.explanation(analysis, freeze)}"
    )
  }

  if not analysis.freezes.is_empty() { lines.push("") }
  ledger = analysis.ledger
  lines.push(
    "Of {units.size(ledger.total())} downloaded, {units.size(ledger.watched)} was watched, "
      + "{units.size(ledger.discarded())} was discarded and {units.size(ledger.waiting)} was still waiting."
  )
  lines.push(
    "What was never watched cost {units.naira(ledger.unwatched(), naira_per_gb)}, at ₦{naira_per_gb.with_commas()} per GB."
  )
  lines.join("\n")
}
