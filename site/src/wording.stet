// The sentences that the page says about a session.
import ./rules/analysis { Analysis }
import ./rules/blame { Cause }
import ./units

pub table cause_name(cause: Cause) -> Str {
  :outage  => "Outage"
  :quality => "Quality too high"
  :jump    => "Jump"
}

table culprit(cause: Cause) -> Str {
  :outage  => "the connection"
  :quality => "the player aiming too high"
  :jump    => "the viewer's jumps"
}

pub fn verdict(analysis: Analysis) -> Text {
  if analysis.wait_to_start() is none and analysis.freezes.is_empty() {
    return "The film never started."
  }

  frozen = analysis.frozen_time()
  what_happened = match analysis.freezes.size {
    0 => return "The film never froze."
    1 => "It froze once, for {units.duration(frozen)}."
    else => "It froze {analysis.freezes.size} times, for {units.duration(frozen)} in all."
  }

  main = analysis.shares().first_where(share => share.time * 2 > frozen)
    else return "{what_happened} No one cause accounts for most of that."
  "{what_happened} {if main.time == frozen { "All" } else { "Most" }} of that was down to {culprit(main.cause)}."
}
