// The sentences that the page says about a session.
import ./rules/analysis { Analysis }
import ./rules/dead_time { is_dead_throughout }
import ./rules/ledger { Account }
import ./rules/parts { Part }
import ./rules/playback { last_jump_or_start, stretch_at }
import ./rules/session { Amounts, Session }
import ./units
import ./rules/freeze { Cause, Freeze, Reason }

pub table cause_name(cause: Cause) -> Str {
  :outage  => "Outage"
  :quality => "Quality too high"
  :jump    => "Jump"
}

table culprit(cause: Cause, is_viewer_blamed: Bool) -> Str {
  :outage  | _     => "the connection"
  :quality | _     => "the player aiming too high"
  :jump    | true  => "the viewer's jumps"
  :jump    | false => "continuing part-way through"
}

pub fn verdict(analysis: Analysis) -> Text {
  has_started = analysis.wait_to_start() is not none
  if has_started and analysis.freezes.is_empty() { return "The film never froze." }

  // Only some of the wait for a first picture may be listed as freezes.
  frozen = analysis.frozen_time()
  whole = if has_started { frozen } else { analysis.stalled_before(analysis.session.end) }
  what_happened = match analysis.freezes.size {
    _ if not has_started => "The film never started, in {units.duration(whole)} of waiting."
    1 => "It froze once, for {units.duration(whole)}."
    else => "It froze {analysis.freezes.size} times, for {units.duration(whole)} in all."
  }

  if analysis.freezes.is_empty() { return what_happened }
  main = analysis.shares().first_where(share => share.time * 2 > frozen)
    else return "{what_happened} No one cause accounts for most of that."
  is_viewer_blamed =
    analysis.freezes.any(it => it.reason is :jumped(jump) and not jump.is_continuing)
  "{what_happened} {portion(main.time, whole)} of that was down to {culprit(main.cause, is_viewer_blamed)}."
}

fn portion(time: Int, whole: Int) -> Text {
  if time == whole { "All" } else if time * 2 > whole { "Most" } else { units.duration(time) }
}

pub fn warning(analysis: Analysis) -> Text? {
  "Piece {try analysis.lost_row} has no row, though later pieces do. The log may be incomplete, and these findings wrong."
}

pub fn continued(session: Session) -> Text? {
  if session.start_position == 0 { return none }
  "Continued from {units.film_time(session.start_position)}."
}

pub fn player(amounts: Amounts) -> Text? {
  if amounts.are_zero() { return none }
  "The player waits for {units.exact_seconds(amounts.to_start)} of film to start, and {units.exact_seconds(amounts.to_refill)} to refill."
}

pub fn headline(reason: Reason) -> Text {
  match reason {
    :dead(_) => "Most of the wait was dead time"
    :line_failed(_) => "The line went down"
    :too_slow(_) => "The line all but stopped"
    :silent(_, _) | :asked_late(none) => "The player went silent"
    :asked_late(_) => "The piece came too late"
    :too_ambitious(_) => "The player aimed too high"
    :jumped(jump) if jump.is_continuing => "The viewer continued part-way through"
    :jumped(jump) if jump.to < jump.from => "The viewer jumped back"
    :jumped(jump) if jump.to > jump.from => "The viewer jumped ahead"
    :jumped(_) => "The viewer jumped to the same place"
  }
}

pub fn explanation(analysis: Analysis, freeze: Freeze) -> Text {
  why = evidence(analysis.session, freeze)
  if freeze.parts.size == 1 { return "{why} {ending(analysis, freeze)}" }
  "{why} {refill(freeze)} {ending(analysis, freeze)}"
}

// A first part that has another after it ended because its piece came.
fn refill(freeze: Freeze) -> Text {
  first = freeze.parts[0]
  "Piece {first.piece} came after {units.duration(first.duration())}, and the player waited "
    + "{units.duration(freeze.to - first.to)} more to refill, for {pieces_of(freeze.parts[1..])}."
}

pub fn pieces_of(parts: [Part]) -> Text { units.pieces(parts.map(part => Int(part.piece))) }

const cannot_tell = "The log can't tell a phone that was offline from a player that was stuck."

fn evidence(session: Session, freeze: Freeze) -> Text {
  part = freeze.parts[0]
  piece = "piece {part.piece}"
  match freeze.reason {
    :dead(time) => dead_time(session, freeze, time)
    :silent(time, failures) => {
      extent = if freeze.parts.size == 1 {
        "in all, with no request for {piece}"
      } else {
        "before {piece} came, with no request for it"
      }

      silence = "There was {units.duration(time)} of silence {extent} under way."
      if failures == 0 { return "{silence} {cannot_tell}" }
      "{silence} {failed(failures, piece)} {cannot_tell}"
    }
    :line_failed(failures) => failed(failures, piece)
    :too_slow(download) => {
      smallest = session.smallest_quality()
      "The line carried {piece} at {units.speed(download.kbps())}, and even {smallest.name} needs {units.speed(smallest.kbps)}."
    }
    :asked_late(none) => "{nothing_asked(session, part)} for {piece}. {cannot_tell}"
    :asked_late(some(first)) if first.requested >= freeze.from =>
      "{nothing_asked(session, part)} for {piece} until it was already needed. {cannot_tell}"
    :asked_late(some(first)) => {
      lead = units.duration(freeze.from - first.requested)
      "The player asked for {piece} {lead} before it was needed, and nothing shows that a smaller version would have come in time."
    }
    :too_ambitious(smaller) => {
      asked = smaller.download
      spare = freeze.from - smaller.arrival
      margin = if spare == 0 { "just in time" } else { "with {units.duration(spare)} to spare" }
      "The player asked for {piece} in {asked.quality.name}, and the line carried {units.speed(asked.kbps())}. "
        + "At that speed, {smaller.quality.name} would have arrived {margin}."
    }
    :jumped(jump) => {
      left = if freeze.position == jump.to {
        "nothing"
      } else {
        "only {units.duration(freeze.position - jump.to)}"
      }

      move = if jump.is_continuing {
        "Continuing from {units.film_time(jump.to)}"
      } else {
        "The jump from {units.film_time(jump.from)} to {units.film_time(jump.to)}"
      }

      reserve = "{move} left {left} in reserve."
      if freeze.is_long_wait() { "{reserve} {long_wait(freeze)}" } else { reserve }
    }
  }
}

fn dead_time(session: Session, freeze: Freeze, time: Int) -> Text {
  dead = freeze.parts[1..].filter(part => is_dead_throughout(session, part))
  silence = time - dead.sum(part => part.duration())
  unasked = "with no request for the missing piece under way"
  dead_waits = "the whole wait for {pieces_of(dead)}, on which the line crawled or failed"
  makeup = if dead.is_empty() {
    ", {unasked}"
  } else if silence == 0 {
    ": {dead_waits}"
  } else {
    ": {dead_waits}, and {units.duration(silence)} more {unasked}"
  }

  var said = "There was {units.duration(time)} of dead time in all{makeup}."
  failures = freeze.parts.sum(part => part.attempts.count(it => it.outcome == :failed))
  troubled = freeze.parts.filter(part => part.attempts.any(it => it.outcome == :failed))
  if failures > 0 { said.add(" {failed(failures, pieces_of(troubled))}") }
  if silence > 0 { said.add(" {cannot_tell}") }
  said
}

fn long_wait(freeze: Freeze) -> Text {
  was_long = "This was a long wait."
  longest = freeze.longest_attempt() else return was_long
  "{was_long} The longest-running request for piece {longest.piece} was in {longest.quality.name}, at {units.speed(longest.kbps())}."
}

// A part's attempts leave out any request that was over by the last jump.
fn nothing_asked(session: Session, part: Part) -> Str {
  since = last_jump_or_start(part.last_jump)
  if session.pieces[part.piece].any(it => it.finished <= since) {
    "Since the viewer's last jump, nothing asked"
  } else {
    "Nothing asked"
  }
}

fn failed(count: Int, piece: Str) -> Text {
  "{count.with_noun("request", "requests")} for {piece} failed."
}

fn ending(analysis: Analysis, freeze: Freeze) -> Str {
  if freeze.to == analysis.session.end { return "The viewer left with the picture still frozen." }
  is_one_part = freeze.parts.size == 1
  if freeze.parts[freeze.parts.size - 1].ends_with_jump {
    return if is_one_part {
      "The viewer jumped before it arrived."
    } else {
      "The viewer jumped while waiting."
    }
  }

  if stretch_at(analysis.stretches, freeze.to).screen == :paused {
    return "The viewer paused while waiting."
  }

  if is_one_part {
    "The film went on once the piece arrived."
  } else {
    "The film went on once the player held enough."
  }
}

pub fn wait_to_start(analysis: Analysis) -> Text? {
  "The wait to start was {units.duration(try analysis.wait_to_start())}."
}

// With no picture and no freeze, nothing else would tell of these.
pub fn failures_without_freeze(analysis: Analysis) -> Text? {
  if analysis.wait_to_start() is not none or not analysis.freezes.is_empty() { return none }
  count = analysis.session.downloads().count(it => it.outcome == :failed)
  if count == 0 { return none }
  "{count.with_noun("request", "requests")} failed."
}

pub fn why_no_freeze(analysis: Analysis) -> Text {
  if analysis.wait_to_start() is not none {
    return "Once the film had started, every piece was there when it was needed."
  }

  // A short wait for a later piece is no freeze, even if the line failed on that piece.
  film = analysis.session.film
  was_filling =
    analysis.stretches.any(it => it.awaited is some(piece) and piece > film.piece_at(it.position))
  filling =
    "The player was building up its reserve, and the log shows too little to call that an outage."
  match failures_without_freeze(analysis) {
    some(failures) if was_filling => "No picture was ever shown. {filling} {failures}"
    some(failures) => "No picture was ever shown. {failures}"
    none if was_filling => "No picture was ever shown. {filling}"
    none => "No picture was ever shown, and the log has no sign that the line failed."
  }
}

// One phrase for what became of a download.
pub fn fate_of(account: Account) -> Str {
  if account.download.outcome == :failed { return "Failed" }
  if account.download.outcome == :canceled { return "Canceled" }
  fates = account.slices.map(slice => slice.fate)
  if fates.has(:watched) {
    return if fates.all(fate => fate == :watched) { "Watched" } else { "Partly watched" }
  }

  if fates.has(:waiting) {
    return if fates.all(fate => fate == :waiting) { "Still waiting" } else { "Partly waiting" }
  }

  if fates.has(:replaced) { return "Fetched again" }
  if fates.has(:skipped) { "Lost to a jump" } else { "Came after the end" }
}

pub fn when(freeze: Freeze, start: Int) -> Text {
  "{units.duration(freeze.duration())} from {units.time_of_day(start + freeze.from)}, at {units.film_time(freeze.position)} in the film"
}

pub fn advice(freeze: Freeze) -> Str {
  if freeze.is_long_wait() { return "Pass this long wait to the player team." }
  if freeze.reason is :jumped(jump) and jump.is_continuing {
    return "A short wait after continuing is normal, since the player keeps nothing from last time."
  }

  usual_advice(freeze.reason.cause())
}

table usual_advice(cause: Cause) -> Str {
  :outage  => "Suggest downloading the film first, where the signal is good."
  :quality => "Suggest a lower quality setting, and tell the player team that it stepped down too late."
  :jump    => "A short wait after a jump is normal, since that part has yet to be fetched."
}
