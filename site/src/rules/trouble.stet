// The signs of trouble on the line: requests that were slow, and those that crawled.
import ./causes { is_below_every_quality, requests_for, time_given_up }
import ./parts { Part, is_sound }
import ./session { Download, Session }

pub fn is_slow(session: Session, download: Download) -> Bool {
  claim result == is_below_every_quality(session, download)

  download.kbps() < session.smallest_quality().kbps
}

// One request that was given up quickly says little about the line, but several add up.
pub fn crawls_in(session: Session, part: Part) -> List<Download> {
  claim if is_sound(session, part) {
    every request in requests_for(session, part) {
      result.has(request)
        == (causes.counts(part, request) and causes.is_crawl(session, part, request))
    }
  }

  claim every crawl in result { part.attempts.has(crawl) }
  claim if is_sound(session, part) {
    result.is_empty() == not requests_for(session, part)
      .any(it => causes.counts(part, it) and causes.is_crawl(session, part, it))
  }

  is_long = add_up_to_a_crawl(session, part.attempts)
  part.attempts.filter(it => {
    (it.duration() > session.film.piece_length or (is_long and it.outcome == :canceled))
      and is_slow(session, it)
  })
}

fn add_up_to_a_crawl(session: Session, attempts: [Download]) -> Bool {
  claim result == (attempts.sum(it => time_given_up(session, it)) > session.film.piece_length)

  var time = 0
  for attempt in attempts {
    if attempt.outcome == :canceled and is_slow(session, attempt) { time += attempt.duration() }
    if time > session.film.piece_length { return true }
  }

  false
}
