// Puts a stall down to an outage, a jump or an overambitious quality.
import ./causes {
  are_crawls, are_line_failures, is_long_silence, is_mostly_dead, is_right_cause, is_right_reason,
  is_true_evidence, requests_for, silence_in,
}
import ./dead_time { dead_time, is_most_of, silence_of }
import ./freeze { Freeze, Reason }
import ./harms {
  heeds_crawls, heeds_failures, is_line_blameless, is_mostly_silent, is_quality_at_fault,
  nothing_adds_up_after, was_line_working,
}
import ./parts { Part, are_sound, is_sound }
import ./playback { Jump, Stretch }
import ./session { Download, Session }
import ./trouble { count_failures, crawls_in, line_failures }
import ./what_if { WhatIf, best_in_time, would_arrive_by, would_come_by }

// A stall that's mostly dead time is an outage. Any other has its first part's reason.
pub fn diagnose(session: Session, stall: Stretch, take parts: List<Part>) -> Freeze {
  proved require are_sound(session, parts)
    and parts[0].from == stall.from
    and parts[parts.size - 1].to == stall.to
  claim result.from == stall.from and result.to == stall.to and result.position == stall.position
  claim result.parts == parts and is_right_reason(session, result)
  claim if is_long_silence(session, parts[0])
      or is_mostly_silent(session, result)
      or is_mostly_dead(session, result.parts) {
    result.reason.cause() == :outage
  }

  claim if result.reason is :silent(time, _) {
    is_long_silence(session, parts[0]) and time == silence_in(session, parts[0])
  }

  claim if was_line_working(session, result) { result.reason.cause() != :outage }
  claim if result.reason.cause() == :quality { is_quality_at_fault(session, result) }
  claim heeds_failures(session, parts[0], result.reason)
  claim heeds_crawls(session, parts[0].attempts, result.reason)

  prove if is_line_blameless(session, parts[0]) { silence_in(session, parts[0]) == 0 }

  // With only one part, dead time is just silence, which is that part's first cause.
  time = if parts.size > 1 { dead_time(session, parts) } else { 0 }
  reason = if is_most_of(session, time, stall.to - stall.from) {
    Reason.dead(time)
  } else {
    reason_for(session, parts[0])
  }

  Freeze { from: stall.from, to: stall.to, position: stall.position, parts, reason }
}

// What one part would be put down to as a freeze by itself. The numbers are README.md's.
fn reason_for(session: Session, part: Part) -> Reason {
  proved require is_sound(session, part)
  claim is_right_cause(session, part, result.cause()) and is_true_evidence(session, part, result)
  claim is_long_silence(session, part) == (result is :silent(_, _))
  claim if result is :silent(time, _) { time == silence_in(session, part) }
  claim if is_line_blameless(session, part) { result.cause() != :outage }
  claim heeds_failures(session, part, result)
  claim heeds_crawls(session, part.attempts, result)
  claim if result is :too_ambitious(smaller) {
    part.attempts.has(smaller.download) and would_arrive_by(session, smaller, part.from)
  }

  // The viewer is never blamed for a jump that they didn't just make.
  claim if result is :jumped(jump) {
    part.last_jump == jump and part.position < jump.to + session.film.piece_length
  }

  // 1. A long silence.
  silence = silence_of(session, part)
  if is_most_of(session, silence, part.duration()) {
    return :silent(silence, part.attempts.count(attempt => attempt.outcome == :failed))
  }

  failures = line_failures(session, part)
  crawls = crawls_in(session, part)
  jump = jump_behind(session, part)
  in_time = best_since_trouble(session, part, failures, crawls)
  too_ambitious = unless_excused(in_time, jump)

  // 2. The line failed, and no request since then was too ambitious.
  if not failures.is_empty() and too_ambitious is none {
    return :line_failed(count_failures(session, part, failures))
  }

  // 3. A smaller version would have come in time.
  if too_ambitious is some(smaller) { return :too_ambitious(smaller) }

  // 4. A request crawled, and no smaller version would have come in time.
  if in_time is none and first_hopeless_crawl(session, part, crawls) is some(crawl) {
    return :too_slow(crawl)
  }

  // 5. A jump left little to play, and it excused the quality, or the player asked promptly.
  first = part.first_attempt()
  if jump is some(blamed) and (in_time is not none or is_prompt(session, part, first)) {
    return :jumped(blamed)
  }

  // 6. Nothing was asked for in time.
  :asked_late(first)
}

// The best picture that would have come in time. A speed from before the line failed or crawled
// says nothing about the line since, so earlier requests are left out.
fn best_since_trouble(
  session: Session,
  part: Part,
  failures: [Download],
  crawls: [Download],
) -> WhatIf? {
  proved require is_sound(session, part)
  proved require are_line_failures(session, part, failures) and are_crawls(session, part, crawls)
  claim (result is not none) == causes.was_any_in_reach(session, part)
  claim if result is some(best) {
    requests_for(session, part).has(best.download)
      and part.attempts.has(best.download)
      and session.qualities.has(best.quality)
      and causes.is_best_in_reach(session, part, best.download, best.quality)
      and would_arrive_by(session, best, part.from)
  }

  claim if result is some(best) { heeds_crawls(session, part.attempts, :too_ambitious(best)) }

  spec requests = requests_for(session, part)
  prove every request in requests { part.attempts.has(request) == causes.counts(part, request) }
  crawled_at = crawls.map(crawl => crawl.requested).max() else 0
  prove every crawl in crawls { crawl.requested <= crawled_at }
  prove crawled_at == 0
    or any crawl in requests { crawls.has(crawl) and crawl.requested == crawled_at }
  failed_at = failures.map(failure => failure.finished).max() else 0
  since_trouble = part.attempts.filter(it => it.requested >= max(failed_at, crawled_at))
  prove every request in requests {
    every quality in session.qualities {
      causes.was_in_reach(session, part, request, quality)
        == (since_trouble.has(request) and would_come_by(session, request, quality, part.from))
    }
  }

  best = try best_in_time(session, since_trouble, part.from)
  proof nothing_adds_up_after(session, part, best.download.requested)
  best
}

// A quality that the line could keep up with was only late because the jump left no time.
fn unless_excused(in_time: WhatIf?, jump: Jump?) -> WhatIf? {
  claim if in_time is some(smaller) and (jump is none or not causes.kept_up(smaller.download)) {
    result == in_time
  } else {
    result is none
  }

  smaller = try in_time
  kept_up = smaller.download.kbps() >= smaller.download.quality.kbps
  if kept_up and jump is not none { none } else { smaller }
}

// An earlier crawl may have been fast enough for a smaller version, and so explains nothing.
fn first_hopeless_crawl(session: Session, part: Part, crawls: [Download]) -> Download? {
  proved require is_sound(session, part) and are_crawls(session, part, crawls)
  claim if result is some(crawl) { is_true_evidence(session, part, :too_slow(crawl)) }

  // The last to crawl wasn't fast enough, or it would have been in reach.
  claim if not causes.was_any_in_reach(session, part)
      and not requests_for(session, part).any(it => causes.is_line_failure(session, part, it)) {
    (result is none) == crawls.is_empty()
  }

  spec last = crawls.max_by(crawl => crawl.requested)
  prove if last is some(crawl)
      and not requests_for(session, part).any(it => causes.is_line_failure(session, part, it)) {
    every quality in session.qualities {
      causes.was_in_reach(session, part, crawl, quality)
        == would_come_by(session, crawl, quality, part.from)
    }
  }

  crawls.first_where(it => best_in_time(session, [it], part.from) is none)
}

// The piece was asked for within a piece's length, or the part was over by then.
fn is_prompt(session: Session, part: Part, first: Download?) -> Bool {
  proved require is_sound(session, part) and is_true_evidence(session, part, :asked_late(first))
  claim result == causes.did_ask_promptly(session, part)

  (first?.requested else part.to) <= part.from + session.film.piece_length
}

// A jump is behind a freeze if it left less than one piece to play. A step back through pieces
// that the player kept can only put a freeze off.
fn jump_behind(session: Session, part: Part) -> Jump? {
  claim (result is not none) == causes.did_jump_leave_little(session, part)

  jump = try part.last_jump
  is_step_back = jump.to <= jump.from <= part.position and part.emptied_at < jump.at
  if is_step_back or part.position >= jump.to + session.film.piece_length { return none }
  jump
}
