// Puts a stall down to an outage, a jump or an overambitious quality.
import ./causes {
  is_long_silence, is_mostly_dead, is_right_cause, is_right_reason, is_true_evidence, silence_in,
}
import ./dead_time { dead_time, is_most_of, silence_of }
import ./freeze { Freeze, Reason }
import ./harms {
  heeds_crawls, heeds_failures, is_line_blameless, is_mostly_silent, is_quality_at_fault,
  nothing_adds_up_after, was_line_working,
}
import ./parts { Part, are_sound, is_sound }
import ./playback { Jump, Stretch }
import ./session { Session }
import ./trouble { crawls_in, is_slow }
import ./what_if { best_in_time, would_arrive_by, would_come_by }

pub fn diagnose(session: Session, stall: Stretch, take parts: List<Part>) -> Freeze {
  proved require are_sound(session, parts)
    and parts[0].from == stall.from
    and parts[parts.size - 1].to == stall.to
  claim result.from == stall.from and result.to == stall.to and result.position == stall.position
  claim result.parts == parts and is_right_reason(session, result)
  claim if is_long_silence(session, parts[0])
      or is_mostly_silent(session, result)
      or is_mostly_dead(session, result.parts) {
    result.reason.cause() == :outage
  }

  claim if result.reason is :silent(time, _) {
    is_long_silence(session, parts[0]) and time == silence_in(session, parts[0])
  }

  claim if was_line_working(session, result) { result.reason.cause() != :outage }
  claim if result.reason.cause() == :quality { is_quality_at_fault(session, result) }
  claim heeds_failures(session, parts[0], result.reason)
  claim heeds_crawls(session, parts[0].attempts, result.reason)

  prove if is_line_blameless(session, parts[0]) { silence_in(session, parts[0]) == 0 }

  // With only one part, dead time is just silence, which is that part's first cause.
  time = if parts.size > 1 { dead_time(session, parts) } else { 0 }
  reason = if is_most_of(session, time, stall.to - stall.from) {
    Reason.dead(time)
  } else {
    reason_for(session, parts[0])
  }

  Freeze { from: stall.from, to: stall.to, position: stall.position, parts, reason }
}

// What one part would be put down to as a freeze by itself.
fn reason_for(session: Session, part: Part) -> Reason {
  proved require is_sound(session, part)
  claim is_right_cause(session, part, result.cause()) and is_true_evidence(session, part, result)
  claim is_long_silence(session, part) == (result is :silent(_, _))
  claim if result is :silent(time, _) { time == silence_in(session, part) }
  claim if is_line_blameless(session, part) { result.cause() != :outage }
  claim heeds_failures(session, part, result)
  claim heeds_crawls(session, part.attempts, result)
  claim if result is :too_ambitious(smaller) {
    part.attempts.has(smaller.download) and would_arrive_by(session, smaller, part.from)
  }

  // The viewer is never blamed for a jump that they didn't just make.
  claim if result is :jumped(jump) {
    part.last_jump == jump and part.position < jump.to + session.film.piece_length
  }

  (requests, attempts) = (session.pieces[part.piece], part.attempts)
  silence = silence_of(session, part)
  if is_most_of(session, silence, part.duration()) {
    return :silent(silence, attempts.count(attempt => attempt.outcome == :failed))
  }

  // A failure from before the last jump still counts if one of the attempts was under way by then.
  first = attempts.min_by(attempt => attempt.requested)
  failures = requests.filter(it => {
    it.outcome == :failed
      and it.finished > (first?.requested else part.to)
      and it.requested < part.to
      and is_slow(session, it)
  })

  prove every request in requests { attempts.has(request) == causes.counts(part, request) }
  prove every request in requests {
    failures.has(request) == causes.is_line_failure(session, part, request)
  }

  prove failures == requests.filter(it => causes.is_line_failure(session, part, it))

  // A speed from before the line failed or crawled says nothing about the line since.
  crawls = crawls_in(session, part)
  crawled_at = crawls.map(crawl => crawl.requested).max() else 0
  prove every request in requests {
    crawls.has(request)
      == (causes.counts(part, request) and causes.is_crawl(session, part, request))
  }

  prove every crawl in crawls { crawl.requested <= crawled_at }
  prove crawled_at == 0
    or any crawl in requests { crawls.has(crawl) and crawl.requested == crawled_at }
  failed_at = failures.map(failure => failure.finished).max() else 0
  since_trouble = attempts.filter(it => it.requested >= max(failed_at, crawled_at))
  prove every request in requests {
    every quality in session.qualities {
      causes.was_in_reach(session, part, request, quality)
        == (since_trouble.has(request) and would_come_by(session, request, quality, part.from))
    }
  }

  in_time = best_in_time(session, since_trouble, part.from)
  prove if in_time is some(best) {
    requests.has(best.download)
      and session.qualities.has(best.quality)
      and causes.is_best_in_reach(session, part, best.download, best.quality)
  }

  prove if in_time is some(best) { heeds_crawls(session, attempts, :too_ambitious(best)) } by {
    if in_time is some(best) {
      nothing_adds_up_after(session, part, best.download.requested)
    }
  }

  prove (in_time is not none) == causes.was_any_in_reach(session, part)
  recent_jump = jump_behind(session, part)
  prove (recent_jump is not none) == causes.did_jump_leave_little(session, part)
  if in_time is some(smaller) {
    // A quality that the line could keep up with was only late because the jump left no time.
    kept_up = smaller.download.kbps() >= smaller.download.quality.kbps
    prove kept_up == causes.kept_up(smaller.download)
    if not kept_up or recent_jump is none { return :too_ambitious(smaller) }
  }

  // The count has each attempt that failed, at any speed, and the line's failures before the jump.
  if not failures.is_empty() {
    earlier = failures.count(it => it.finished <= (part.last_jump?.at else 0))
    proof causes.failures_add_up(session, part, requests)
    return :line_failed(attempts.count(it => it.outcome == :failed) + earlier)
  }

  if in_time is not none and recent_jump is some(jump) { return :jumped(jump) }

  // An earlier crawl may have been fast enough for a smaller version, and so explains nothing.
  crawl = crawls.first_where(it => best_in_time(session, [it], part.from) is none)

  // The last to crawl wasn't, or it would have been judged above.
  prove (crawl is none) == crawls.is_empty()
  if crawl is some(download) { return :too_slow(download) }

  is_prompt = (first?.requested else part.to) <= part.from + session.film.piece_length
  prove is_prompt == causes.did_ask_promptly(session, part)
  if is_prompt and recent_jump is some(jump) { return :jumped(jump) }
  :asked_late(first)
}

// A jump is behind a freeze if it left less than one piece to play. A step back through pieces
// that the player kept can only put a freeze off.
fn jump_behind(session: Session, part: Part) -> Jump? {
  jump = try part.last_jump
  is_step_back = jump.to <= jump.from <= part.position and part.emptied_at < jump.at
  if is_step_back or part.position >= jump.to + session.film.piece_length { return none }
  jump
}
