// The evidence for one freeze, as a race between each missing piece and the moment it was needed.
import ../rules/parts { Part }
import ../rules/session { Download, Session }
import ../rules/what_if { what_if }
import ../units
import ./span { Span }
import ../rules/freeze { Freeze }

const most_attempts = 6

pub type RunnerKind = real | broken | in_time | too_late
pub data Runner { piece: Int, label: Text, from: Int, to: Int, kind: RunnerKind, result: Text }
pub data Race { span: Span, runners: List<Runner>, left_out: Int }

pub fn race_for(session: Session, freeze: Freeze) -> Race {
  measured: Download? = match freeze.reason {
    :too_ambitious(smaller) => smaller.download
    :too_slow(download) => download
    else => none
  }

  var runners = List<Runner>(), left_out = 0
  for part in freeze.parts {
    // Of a long run of attempts, only the last few are shown, and the one that was measured.
    attempts = part.attempts.sorted_by(attempt => attempt.requested)
    for i, attempt in attempts {
      if i < attempts.size - most_attempts and measured != attempt {
        left_out += 1
        continue
      }

      runners.push(real_runner(attempt, part))
      if measured == attempt { runners.append(smaller_runners(session, attempt, part)) }
    }
  }

  from = min(runners.map(it => it.from).min() else freeze.from, freeze.from)
  to = max(runners.map(it => it.to).max() else freeze.to, freeze.to)
  Race { span: Span { from, to }, runners, left_out }
}

fn real_runner(download: Download, part: Part) -> Runner {
  has_arrived = download.outcome == :arrived
  Runner {
    piece: part.piece,
    label: download.quality.name,
    from: download.requested,
    to: download.finished,
    kind: if has_arrived { :real } else { :broken },
    result: if has_arrived { margin(download.finished, part) } else { download.outcome.name },
  }
}

fn smaller_runners(session: Session, download: Download, part: Part) -> List<Runner> {
  session.qualities.reversed()
    .filter_map(quality => what_if(session, download, quality))
    .map(smaller => {
      Runner {
        piece: part.piece,
        label: "If {smaller.quality.name}",
        from: download.requested,
        to: smaller.arrival,
        kind: if smaller.arrival <= part.from { :in_time } else { :too_late },
        result: margin(smaller.arrival, part),
      }
    })
}

fn margin(arrival: Int, part: Part) -> Text {
  if arrival == part.from { return "just in time" }
  "{units.duration((arrival - part.from).abs())} {if arrival < part.from { "early" } else { "late" }}"
}
