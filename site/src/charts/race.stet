// The evidence for one freeze, as a race between the missing piece and the moment it was needed.
import ../rules/blame { Freeze }
import ../rules/session { Download, Session }
import ../rules/what_if { what_if }
import ../units
import ./span { Span }

const most_attempts = 6

pub type RunnerKind = real | broken | in_time | too_late
pub data Runner { label: Text, from: Int, to: Int, kind: RunnerKind, result: Text }
pub data Race { span: Span, runners: List<Runner>, left_out: Int }

pub fn race_for(session: Session, freeze: Freeze) -> Race {
  measured: Download? = match freeze.reason {
    :too_ambitious(smaller) => smaller.download
    :too_slow(download) => download
    else => none
  }

  // Of a long run of attempts, only the last few are shown, and the one that was measured.
  attempts = freeze.parts[0].attempts.sorted_by(attempt => attempt.requested)
  var runners = List<Runner>(), left_out = 0
  for i, attempt in attempts {
    if i < attempts.size - most_attempts and measured != attempt {
      left_out += 1
      continue
    }

    runners.push(real_runner(attempt, freeze))
    if measured == attempt { runners.append(smaller_runners(session, attempt, freeze)) }
  }

  from = min(runners.map(it => it.from).min() else freeze.from, freeze.from)
  to = max(runners.map(it => it.to).max() else freeze.to, freeze.to)
  Race { span: Span { from, to }, runners, left_out }
}

fn real_runner(download: Download, freeze: Freeze) -> Runner {
  has_arrived = download.outcome == :arrived
  Runner {
    label: download.quality.name,
    from: download.requested,
    to: download.finished,
    kind: if has_arrived { :real } else { :broken },
    result: if has_arrived { margin(download.finished, freeze) } else { download.outcome.name },
  }
}

fn smaller_runners(session: Session, download: Download, freeze: Freeze) -> List<Runner> {
  session.qualities.reversed()
    .filter_map(quality => what_if(session, download, quality))
    .map(smaller => {
      Runner {
        label: "If {smaller.quality.name}",
        from: download.requested,
        to: smaller.arrival,
        kind: if smaller.arrival <= freeze.from { :in_time } else { :too_late },
        result: margin(smaller.arrival, freeze),
      }
    })
}

fn margin(arrival: Int, freeze: Freeze) -> Text {
  if arrival == freeze.from { return "just in time" }
  "{units.duration((arrival - freeze.from).abs())} {if arrival < freeze.from { "early" } else { "late" }}"
}
