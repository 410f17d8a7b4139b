// The program's answers for a log or a session, without opening the page.
import ../charts/clock_lanes
import ../charts/film_lane
import ../charts/linking
import ../charts/race { race_for }
import ../logs/reader { SessionLog, read_log }
import ../report { report }
import ../rules/analysis { Analysis, analyze }
import ../rules/find_freezes { find_freezes }
import ../rules/freeze { Reason }
import ../rules/playback { replay }
import ../rules/session { Download, Ms, Press }
import ./sessions { fetch, session_of }

const highest_price = 100_000

// Sentences that several files of tests expect.
pub const went_on = "The film went on once the piece arrived."

pub const offline_or_stuck =
  "The log can't tell a phone that was offline from a player that was stuck."

pub const left_little = "Continuing from 40:02 left only 2.0 s in reserve."

pub fn lost_row_warning(piece: Int) -> Text {
  "Piece {piece} has no row, though later pieces do. The log may be incomplete, and these findings wrong."
}

pub fn analyzed(log: Str) -> Analysis { analyze(read_log(log).session) }

// What Copy findings gives, at the highest price. Each log that's tested so is also drawn.
pub fn findings(text: Str) -> Text {
  log = read_log(text)
  analysis = analyze(log.session)
  expect_drawn(analysis)
  report(log, analysis, highest_price)
}

// The same for a session that has no log, and with nothing drawn.
pub fn findings_of(analysis: Analysis) -> Text {
  log = SessionLog { title: "Untitled", note: "", start: 0, session: analysis.session }
  report(log, analysis, highest_price)
}

// The findings' line for each freeze, and then their line about the bytes.
pub fn freezes_and_bytes(log: Str) -> List<Text> {
  body = findings(log).cut_text("\n\n").1 else panic("a blank line ends the heading")
  lines = body.lines().filter(line => not line.is_empty())
  lines[..lines.size - 1].map(line => "{line}")
}

// Works out the page's drawings, to find a session that makes one panic or mislead.
pub fn expect_drawn(analysis: Analysis) {
  session = analysis.session
  clock = linking.whole_clock(analysis)
  film = linking.whole_film(analysis)
  expect linking.clock_for(analysis, film) == clock
  ceiling = clock_lanes.reserve_ceiling(analysis.levels, session.amounts)
  drawn = clock_lanes.reserve_area(analysis.levels, ceiling, clock)
    + clock_lanes.speed_bars(session.downloads(), clock_lanes.speed_scale(session), clock)
    + film_lane.cells(analysis.accounts, session.qualities, film, _ => true)
  expect not drawn.lower_ascii().contains("n")  // That would be NaN or an infinity.

  for freeze in analysis.freezes {
    would_be_in_time = race_for(session, freeze).runners.any(it => it.kind == :in_time)
    expect would_be_in_time == (freeze.reason.cause() == :quality)
  }
}

pub fn reason_text(reason: Reason) -> Text {
  match reason {
    :dead(time) => "dead {time}"
    :silent(time, failures) => "silent {time}, failed {failures}"
    :line_failed(failures) => "line failed {failures}"
    :too_slow(download) => "{download.kbps()} kbps"
    :asked_late(first) => if first is none { "unasked" } else { "late" }
    :too_ambitious(smaller) => "{smaller.quality.name} by {smaller.arrival}"
    :jumped(jump) => "jump to {jump.to}"
  }
}

// The time and reason of each freeze. The first piece plays from 1000 to 5000, unless a press comes
// first.
pub fn verdicts(later: List<Download>, end: Ms, presses: List<Press> = []) -> List<Text> {
  session = session_of([fetch(0, 0, 1000)] + later, end, presses)
  find_freezes(session, replay(session)).map(it => "{it.from}-{it.to} {reason_text(it.reason)}")
}

// Each freeze's times, the pieces of its parts, and its cause.
pub fn freeze_parts(log: Str) -> List<Text> {
  analyzed(log).freezes.map(freeze => {
    why = match freeze.reason {
      :dead(time) => "dead {time}"
      :silent(time, _) => "silent {time}"
      :too_ambitious(smaller) => "{smaller.quality.name} by {smaller.arrival}"
      else => "{freeze.reason.cause().name}"
    }

    "{freeze.from}-{freeze.to} for {freeze.parts.map(it => "{it.piece}").join(" ")}: {why}"
  })
}
