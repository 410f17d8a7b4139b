// The ways of misleading an engineer that must never happen, whatever the list of causes says,
// written out for the claims. None of this runs, and it shares no code with what it judges.
import ./causes { is_below_every_quality, is_crawl, requests_for, silence_in, time_given_up }
import ./freeze { Freeze, Reason }
import ./parts { Part, is_sound }
import ./session { Download, Session }
import ./what_if { would_arrive_by, would_come_by }

pub spec fn is_quality_at_fault(session: Session, freeze: Freeze) -> Bool {
  freeze.reason is :too_ambitious(smaller)
    and requests_for(session, freeze.parts[0]).has(smaller.download)
    and would_arrive_by(session, smaller, freeze.from)
}

pub spec fn is_mostly_silent(session: Session, freeze: Freeze) -> Bool {
  silence = freeze.parts.sum(part => silence_in(session, part))
  silence * 2 > freeze.to - freeze.from and silence > session.film.piece_length
}

// An engineer mustn't be sent after a line that was plainly working: it was busy with the piece
// throughout, was never slow, and a jump or a greedy request explains the wait.
pub spec fn is_line_blameless(session: Session, part: Part) -> Bool {
  has_just_jumped =
    part.last_jump is some(jump) and jump.to == part.position and jump.from != jump.to
  (every request in requests_for(session, part) { not is_below_every_quality(session, request) })
    and (any request in requests_for(session, part) {
      request.requested <= part.from
        and part.to <= request.finished
        and (has_just_jumped or any quality in session.qualities {
          would_come_by(session, request, quality, part.from)
        })
    })
}

// It was plainly working in the first part, and was busy and never slow in each later one.
pub spec fn was_line_working(session: Session, freeze: Freeze) -> Bool {
  is_line_blameless(session, freeze.parts[0])
    and (every part in freeze.parts[1..] {
      silence_in(session, part) == 0
        and (every request in requests_for(session, part) {
          not is_below_every_quality(session, request)
        })
    })
}

// Until the part was over, the line didn't fail on its piece after whatever is blamed.
pub spec fn heeds_failures(session: Session, part: Part, reason: Reason) -> Bool {
  blamed_at = match reason {
    :too_ambitious(smaller) => smaller.download.requested
    :jumped(jump) => jump.at
    else => return true
  }

  every request in requests_for(session, part) {
    if request.outcome == :failed
        and request.requested < part.to
        and is_below_every_quality(session, request) {
      request.finished <= blamed_at
    }
  }
}

// Each request after the one that's blamed was brief, or fast enough for some quality. Those that
// were slow and canceled were brief even when they're taken together.
pub spec fn heeds_crawls(session: Session, attempts: [Download], reason: Reason) -> Bool {
  :too_ambitious(smaller) = reason else return true
  given_up_after(session, attempts, smaller.download.requested) <= session.film.piece_length
    and every attempt in attempts {
      attempt.requested <= smaller.download.requested
        or attempt.finished - attempt.requested <= session.film.piece_length
        or not is_below_every_quality(session, attempt)
    }
}

spec fn given_up_after(session: Session, attempts: [Download], clock: Int) -> Int {
  attempts.sum(it => if it.requested > clock { time_given_up(session, it) } else { 0 })
}

// If the later ones added up to a crawl then so would they all, and each would have crawled.
pub proof fn nothing_adds_up_after(session: Session, part: Part, clock: Int) {
  require is_sound(session, part)
  require every attempt in part.attempts {
    attempt.requested <= clock or not is_crawl(session, part, attempt)
  }

  claim given_up_after(session, part.attempts, clock) <= session.film.piece_length
}
