// Finds the freezes, and puts each one down to an outage, a jump or an overambitious quality.
import ./playback { Jump, Stretch }
import ./session { Download, Ms, Session }
import ./silence { silence_between, silent_ms }
import ./what_if { WhatIf, best_in_time, would_arrive_by }

pub type Cause = outage | quality | jump

// A cause with its evidence. The first four are outages.
pub type Reason =
  | silent(time: Int, failures: Size)
  | lost(failures: Size)
  | too_slow(Download)
  | asked_late(first: Download?)
  | too_ambitious(WhatIf)
  | jumped(Jump)

pub fn Reason.cause(self) -> Cause {
  match self {
    :silent(_, _) | :lost(_) | :too_slow(_) | :asked_late(_) => :outage
    :too_ambitious(_) => :quality
    :jumped(_) => :jump
  }
}

pub data Freeze {
  from: Ms,
  to: Ms,
  position: Ms,
  piece: Int,
  attempts: List<Download>,  // These are the requests for the piece that it waited for.
  reason: Reason,
}

pub fn Freeze.duration(self) -> Int { @to - @from }

// The wait for the first picture is only a freeze if the line failed during it.
pub fn find_freezes(session: Session, stretches: [Stretch]) -> List<Freeze> {
  // Quality is blamed only if a smaller version of the missing piece would have arrived in time.
  claim every freeze in result {
    if freeze.reason.cause() == :quality { is_quality_at_fault(session, freeze) }
  }

  // Quality is never blamed on a request that was made before the line failed on that piece.
  claim every freeze in result {
    every request in requests_for(session, freeze) {
      if freeze.reason is :too_ambitious(smaller) and shows_failed_line(session, request) {
        request.finished <= smaller.download.requested or request.requested >= freeze.to
      }
    }
  }

  // The viewer isn't blamed if the line failed on the piece after their jump.
  claim every freeze in result {
    every request in requests_for(session, freeze) {
      if freeze.reason is :jumped(jump) and shows_failed_line(session, request) {
        request.finished <= jump.at or request.requested >= freeze.to
      }
    }
  }

  // Neither the player's choice of quality nor the viewer is blamed for a long silence.
  claim every freeze in result {
    if is_mostly_silent(session, freeze) { freeze.reason.cause() == :outage }
  }

  // No other freeze is called silent, and the silence that's reported is exact.
  claim every freeze in result {
    if freeze.reason is :silent(time, _) {
      is_mostly_silent(session, freeze)
        and time == silent_ms(requests_for(session, freeze), freeze.from, freeze.to)
    }
  }

  // A freeze begins at a moment at which playback really stalled, at that position.
  claim every freeze in result { stalls_at(stretches, freeze.from, freeze.position) }

  opening_ends = first_picture(stretches) else session.end
  var freezes = List<Freeze>()
  for stall in stalls(stretches) {
    freeze = diagnose(session, stall)
    if stall.from >= opening_ends or did_line_fail(session, freeze) { freezes.push(freeze) }
  }

  freezes
}

// This goes by the requests and not by the reason, since silence neither shows that the line failed
// nor hides it. Trouble from before the wait doesn't count if a smaller version would have come.
fn did_line_fail(session: Session, wait: Freeze) -> Bool {
  slow = wait.attempts.filter(attempt => is_slow(session, attempt))
  if slow.any(it => it.outcome == :failed and it.finished > wait.from) { return true }
  slow.any(it => it.outcome == :failed or it.duration() > session.film.piece_length)
    and best_in_time(session, wait.attempts, wait.from) is none
}

fn is_slow(session: Session, download: Download) -> Bool {
  download.kbps() < session.smallest_quality().kbps
}

spec fn is_quality_at_fault(session: Session, freeze: Freeze) -> Bool {
  piece = freeze.position / session.film.piece_length
  freeze.reason is :too_ambitious(smaller)
    and piece < session.pieces.size
    and session.pieces[piece].has(smaller.download)
    and would_arrive_by(session, smaller, freeze.from)
}

spec fn requests_for(session: Session, freeze: Freeze) -> [Download] {
  session.pieces[freeze.position / session.film.piece_length]
}

spec fn is_mostly_silent(session: Session, freeze: Freeze) -> Bool {
  silence = silent_ms(requests_for(session, freeze), freeze.from, freeze.to)
  silence * 2 > freeze.to - freeze.from and silence > session.film.piece_length
}

// The request failed, having run slower than every quality needs.
spec fn shows_failed_line(session: Session, request: Download) -> Bool {
  request.outcome == :failed
    and (every quality in session.qualities {
      request.bytes * 8 < quality.kbps * (request.finished - request.requested)
    })
}

spec fn stalls_at(stretches: [Stretch], clock: Int, position: Int) -> Bool {
  any stretch in stretches {
    stretch.screen == :stalled and stretch.from == clock and stretch.position == position
  }
}

pub fn first_picture(stretches: [Stretch]) -> Ms? {
  stretches.first_where(stretch => stretch.screen is :playing(_))?.from
}

// A press that changes nothing splits a stall in two, which this joins again.
fn stalls(stretches: [Stretch]) -> List<Stretch> {
  claim every stall in result { stalls_at(stretches, stall.from, stall.position) }

  var joined = List<Stretch>()
  for stretch in stretches {
    if stretch.screen != :stalled { continue }
    if joined.last() is some(last)
        and last.to == stretch.from
        and last.last_jump == stretch.last_jump {
      joined[joined.size - 1].to = stretch.to
    } else {
      joined.push(stretch)
    }
  }

  joined
}

fn diagnose(session: Session, stall: Stretch) -> Freeze {
  claim result.from == stall.from and result.position == stall.position
  claim if result.reason.cause() == :quality { is_quality_at_fault(session, result) }

  // What was over before the last jump belongs to an earlier visit to this piece.
  piece = session.film.piece_at(stall.position)
  since = stall.last_jump?.at else 0
  attempts = session.pieces[piece].filter(it => it.finished > since and it.requested < stall.to)
  reason = reason_for(session, stall, attempts)
  Freeze { from: stall.from, to: stall.to, position: stall.position, piece, attempts, reason }
}

fn reason_for(session: Session, stall: Stretch, attempts: [Download]) -> Reason {
  claim if result is :too_ambitious(smaller) {
    attempts.has(smaller.download) and would_arrive_by(session, smaller, stall.from)
  }

  // The viewer is never blamed for a jump that they didn't just make.
  claim if result is :jumped(jump) {
    stall.last_jump == jump and stall.position < jump.to + session.film.piece_length
  }

  requests = session.pieces[session.film.piece_at(stall.position)]
  silence = silence_between(requests, stall.from, stall.to)
  if silence * 2 > stall.to - stall.from and silence > session.film.piece_length {
    return :silent(silence, attempts.count(attempt => attempt.outcome == :failed))
  }

  slow = attempts.filter(attempt => is_slow(session, attempt))
  failures = slow.filter(attempt => attempt.outcome == :failed)

  // If the line died during the freeze, a smaller picture would only have put it off.
  if failures.any(failure => failure.finished > stall.from) { return :lost(failures.size) }
  recent_jump = jump_behind(session, stall)
  if best_in_time(session, attempts, stall.from) is some(smaller) {
    // A quality that the line could keep up with was only late because the jump left no time.
    kept_up = smaller.download.kbps() >= smaller.download.quality.kbps
    return if kept_up and recent_jump is some(jump) {
      :jumped(jump)
    } else {
      :too_ambitious(smaller)
    }
  }

  if not failures.is_empty() { return :lost(failures.size) }

  // A request that was given up quickly says little about the line.
  crawl = slow.first_where(attempt => attempt.duration() > session.film.piece_length)
  if crawl is some(download) { return :too_slow(download) }

  first = attempts.min_by(attempt => attempt.requested)
  is_prompt = (first?.requested else stall.to) <= stall.from + session.film.piece_length
  if is_prompt and recent_jump is some(jump) { return :jumped(jump) }
  :asked_late(first)
}

// A jump is behind a stall if it left less than one piece to play. A step back through pieces
// that the player kept can only put a stall off.
fn jump_behind(session: Session, stall: Stretch) -> Jump? {
  jump = try stall.last_jump
  is_step_back = jump.to <= jump.from <= stall.position and stall.emptied_at < jump.at
  if is_step_back or stall.position >= jump.to + session.film.piece_length { return none }
  jump
}
