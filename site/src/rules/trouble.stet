// The signs of trouble on the line: requests that were slow, and of those, the ones that failed or
// crawled.
import ./causes {
  are_crawls, are_line_failures, is_below_every_quality, is_true_evidence, requests_for,
  time_given_up,
}
import ./parts { Part, is_sound }
import ./playback { last_jump_or_start }
import ./session { Download, Session }

pub fn is_slow(session: Session, download: Download) -> Bool {
  claim result == is_below_every_quality(session, download)

  download.kbps() < session.smallest_quality().kbps
}

// A failure from before the last jump still counts if one of the attempts was under way by then.
pub fn line_failures(session: Session, part: Part) -> List<Download> {
  proved require is_sound(session, part)
  claim are_line_failures(session, part, result)

  prove every request in requests_for(session, part) {
    part.attempts.has(request) == causes.counts(part, request)
  }

  first_asked = part.first_attempt()?.requested else part.to
  session.pieces[part.piece].filter(it => {
    it.outcome == :failed
      and it.finished > first_asked
      and it.requested < part.to
      and is_slow(session, it)
  })
}

// The count has each attempt that failed, at any speed, and the line's failures before the jump.
pub fn count_failures(session: Session, part: Part, failures: [Download]) -> Size {
  proved require is_sound(session, part) and are_line_failures(session, part, failures)
  claim failures.is_empty() or is_true_evidence(session, part, :line_failed(result))

  earlier = failures.count(it => it.finished <= last_jump_or_start(part.last_jump))
  proof causes.failures_add_up(session, part, requests_for(session, part))
  part.attempts.count(it => it.outcome == :failed) + earlier
}

// One request that was given up quickly says little about the line, but several add up.
pub fn crawls_in(session: Session, part: Part) -> List<Download> {
  claim if is_sound(session, part) { are_crawls(session, part, result) }
  claim every crawl in result { part.attempts.has(crawl) }

  // This follows from the first claim, but the first wait's proof needs it said.
  claim if is_sound(session, part) {
    result.is_empty() == not requests_for(session, part)
      .any(it => causes.counts(part, it) and causes.is_crawl(session, part, it))
  }

  is_long = add_up_to_a_crawl(session, part.attempts)
  part.attempts.filter(it => {
    (it.duration() > session.film.piece_length or (is_long and it.outcome == :canceled))
      and is_slow(session, it)
  })
}

fn add_up_to_a_crawl(session: Session, attempts: [Download]) -> Bool {
  claim result == (attempts.sum(it => time_given_up(session, it)) > session.film.piece_length)

  var time = 0
  for attempt in attempts {
    if attempt.outcome == :canceled and is_slow(session, attempt) { time += attempt.duration() }
    if time > session.film.piece_length { return true }
  }

  false
}
