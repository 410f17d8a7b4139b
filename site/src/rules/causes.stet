// README.md's list of causes, written out for the claims. None of this runs, and it shares no code
// with what it judges. Each part of a freeze is taken by itself.
import ./parts { Part }
import ./playback { last_jump_time }
import ./session { Download, Quality, Session }
import ./silence { silent_ms }
import ./what_if { time_taken, would_come_by }
import ./freeze { Cause, Freeze, Reason }

// A part after the first is dead throughout if a request crawled, or failed having run too slowly.
pub spec fn is_dead_throughout(session: Session, part: Part) -> Bool {
  any request in requests_for(session, part) {
    counts(part, request)
      and (is_crawl(session, part, request)
        or (request.outcome == :failed and is_below_every_quality(session, request)))
  }
}

pub spec fn silence_in(session: Session, part: Part) -> Int {
  silent_ms(requests_for(session, part), part.from, part.to)
}

pub spec fn dead_time(session: Session, parts: [Part]) -> Int {
  require parts.size > 0

  silence_in(session, parts[0]) + parts[1..].sum(part => {
    if is_dead_throughout(session, part) { part.to - part.from } else { silence_in(session, part) }
  })
}

pub spec fn is_mostly_dead(session: Session, parts: [Part]) -> Bool {
  require parts.size > 0

  time = dead_time(session, parts)
  time * 2 > parts[parts.size - 1].to - parts[0].from and time > session.film.piece_length
}

// A freeze that's mostly dead time is an outage, and gives that time, which is all silence if
// there's only one part. Any other has its first part's cause and evidence.
pub spec fn is_right_reason(session: Session, freeze: Freeze) -> Bool {
  if freeze.parts.size > 1 and is_mostly_dead(session, freeze.parts) {
    return freeze.reason is :dead(time) and time == dead_time(session, freeze.parts)
  }

  is_right_cause(session, freeze.parts[0], freeze.reason.cause())
    and is_true_evidence(session, freeze.parts[0], freeze.reason)
}

// The first wait is a freeze if its first part would be one. So it is if it's mostly dead time,
// and a later part's request crawled, or failed at any speed.
pub spec fn is_first_wait_a_freeze(session: Session, parts: [Part]) -> Bool {
  require parts.size > 0

  is_first_part_a_freeze(session, parts[0])
    or (is_mostly_dead(session, parts)
      and (any part in parts[1..] {
        any request in requests_for(session, part) {
          counts(part, request) and (request.outcome == :failed or is_crawl(session, part, request))
        }
      }))
}

// The cause is the first of the six that fits.
pub spec fn is_right_cause(session: Session, part: Part, cause: Cause) -> Bool {
  if is_long_silence(session, part) { return cause == :outage }
  has_failed = requests_for(session, part).any(it => is_line_failure(session, part, it))
  is_just_after_jump = did_jump_leave_little(session, part)

  // Of several requests that could have come in time, one that gives the best picture is judged.
  if was_any_in_reach(session, part) {
    return any request in requests_for(session, part) {
      (any quality in session.qualities { is_best_in_reach(session, part, request, quality) })
        and cause
          == if not (is_just_after_jump and kept_up(request)) {
            Cause.quality
          } else if has_failed {
            Cause.outage
          } else {
            Cause.jump
          }
    }
  }

  if has_failed
      or requests_for(session, part).any(it => counts(part, it) and is_crawl(session, part, it)) {
    return cause == :outage
  }

  cause
    == if is_just_after_jump and did_ask_promptly(session, part) {
      Cause.jump
    } else {
      Cause.outage
    }
}

// What a card says of the failures, the slow request or the jump is so.
pub spec fn is_true_evidence(session: Session, part: Part, reason: Reason) -> Bool {
  requests = requests_for(session, part)
  match reason {
    :dead(_) => false
    :silent(_, failures) =>
      failures == requests.count(it => counts(part, it) and it.outcome == :failed)
    :line_failed(failures) => requests.any(it => is_line_failure(session, part, it))
      and failures == requests.count(it => {
        is_line_failure(session, part, it) or (counts(part, it) and it.outcome == :failed)
      })
    :too_slow(request) => requests.has(request)
      and counts(part, request)
      and is_crawl(session, part, request)
      and session.qualities.all(it => not would_come_by(session, request, it, part.from))
    :asked_late(none) => not requests.any(it => counts(part, it))
    :asked_late(some(first)) => requests.has(first)
      and counts(part, first)
      and requests.all(it => not counts(part, it) or first.requested <= it.requested)
    :too_ambitious(smaller) => is_best_in_reach(session, part, smaller.download, smaller.quality)
    :jumped(jump) => part.last_jump == jump
  }
}

// The first wait's first part is a freeze if it was a long silence and a request failed, at any
// speed. So it is if the line failed or crawled, but there, short of a failure in the part itself,
// a smaller version in time clears the line.
pub spec fn is_first_part_a_freeze(session: Session, part: Part) -> Bool {
  if is_long_silence(session, part)
      and requests_for(session, part).any(it => counts(part, it) and it.outcome == :failed) {
    return true
  }

  is_cleared = any request in requests_for(session, part) {
    counts(part, request)
      and any quality in session.qualities { would_come_by(session, request, quality, part.from) }
  }

  any request in requests_for(session, part) {
    has_failed = request.outcome == :failed and is_below_every_quality(session, request)
    counts(part, request)
      and ((has_failed and request.finished > part.from)
        or ((has_failed or is_crawl(session, part, request)) and not is_cleared))
  }
}

pub spec fn requests_for(session: Session, part: Part) -> [Download] {
  if part.piece < session.pieces.size { session.pieces[part.piece] } else { [] }
}

// The request was made before the part ended, and wasn't over by the viewer's last jump. One that
// takes no time is made before the end that it brings, but after a jump at that moment.
pub spec fn counts(part: Part, request: Download) -> Bool {
  (request.requested < part.to or (request.finished == part.to and not part.ends_with_jump))
    and request.finished > last_jump_time(part.last_jump)
}

pub spec fn is_long_silence(session: Session, part: Part) -> Bool {
  silence = silent_ms(requests_for(session, part), part.from, part.to)
  silence * 2 > part.to - part.from and silence > session.film.piece_length
}

pub spec fn is_below_every_quality(session: Session, request: Download) -> Bool {
  every quality in session.qualities { request.bytes * 8 < quality.kbps * time_taken(request) }
}

// A request that counts for the part crawled if it was slow for longer than a piece lasts. The slow
// ones that were canceled are taken together.
pub spec fn is_crawl(session: Session, part: Part, request: Download) -> Bool {
  given_up =
    requests_for(session, part).filter(it => counts(part, it)).sum(it => time_given_up(session, it))
  is_below_every_quality(session, request)
    and (request.finished - request.requested > session.film.piece_length
      or (request.outcome == :canceled and given_up > session.film.piece_length))
}

pub spec fn are_crawls(session: Session, part: Part, crawls: [Download]) -> Bool {
  (every crawl in crawls { requests_for(session, part).has(crawl) })
    and (every request in requests_for(session, part) {
      crawls.has(request) == (counts(part, request) and is_crawl(session, part, request))
    })
}

pub spec fn time_given_up(session: Session, request: Download) -> Int {
  if request.outcome != :canceled or not is_below_every_quality(session, request) { return 0 }
  request.finished - request.requested
}

// A failure from before the last jump counts only if a request that counts was under way.
pub spec fn is_line_failure(session: Session, part: Part, request: Download) -> Bool {
  request.outcome == :failed
    and request.requested < part.to
    and is_below_every_quality(session, request)
    and (any other in requests_for(session, part) {
      counts(part, other) and other.requested < request.finished
    })
}

pub spec fn are_line_failures(session: Session, part: Part, failures: [Download]) -> Bool {
  failures == requests_for(session, part).filter(it => is_line_failure(session, part, it))
}

// A failure of the line is either among the requests that count, or was over by the last jump.
pub proof fn failures_add_up(session: Session, part: Part, requests: [Download]) {
  claim requests.count(it => {
    is_line_failure(session, part, it) or (counts(part, it) and it.outcome == :failed)
  })
    == requests.filter(it => counts(part, it)).count(it => it.outcome == :failed)
      + requests
        .filter(it => is_line_failure(session, part, it))
        .count(it => it.finished <= last_jump_time(part.last_jump))

  if requests.size > 0 {
    failures_add_up(session, part, requests[..requests.size - 1])
  }
}

// The request was made at or after the last failure, no later one crawled, and it would have been
// in time in this quality.
pub spec fn was_in_reach(
  session: Session,
  part: Part,
  request: Download,
  quality: Quality,
) -> Bool {
  counts(part, request)
    and would_come_by(session, request, quality, part.from)
    and (every other in requests_for(session, part) {
      not is_line_failure(session, part, other) or other.finished <= request.requested
    })
    and (every other in requests_for(session, part) {
      not (counts(part, other) and is_crawl(session, part, other))
        or other.requested <= request.requested
    })
}

pub spec fn was_any_in_reach(session: Session, part: Part) -> Bool {
  any request in requests_for(session, part) {
    any quality in session.qualities { was_in_reach(session, part, request, quality) }
  }
}

pub spec fn is_best_in_reach(
  session: Session,
  part: Part,
  request: Download,
  best: Quality,
) -> Bool {
  was_in_reach(session, part, request, best)
    and (every other in requests_for(session, part) {
      every quality in session.qualities {
        not was_in_reach(session, part, other, quality) or quality.kbps <= best.kbps
      }
    })
}

pub spec fn kept_up(request: Download) -> Bool {
  request.bytes * 8 >= request.quality.kbps * time_taken(request)
}

// The last jump left less than a piece to play, and wasn't a step back through what was kept.
pub spec fn did_jump_leave_little(session: Session, part: Part) -> Bool {
  part.last_jump is some(jump)
    and part.position - jump.to < session.film.piece_length
    and (jump.to > jump.from or jump.from > part.position or part.emptied_at >= jump.at)
}

// No more than a piece's length of the part went by before the piece was asked for.
pub spec fn did_ask_promptly(session: Session, part: Part) -> Bool {
  part.to - part.from <= session.film.piece_length
    or (any request in requests_for(session, part) {
      counts(part, request) and request.requested - part.from <= session.film.piece_length
    })
}
