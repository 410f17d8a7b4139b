// The first wait is the wait for the first picture. Every film has one, so it's only a freeze if
// the log shows trouble on the line.
import ./causes { is_first_part_a_freeze, is_first_wait_a_freeze, is_mostly_dead, requests_for }
import ./dead_time { is_most_of, silence_of }
import ./freeze { Freeze }
import ./parts { Part, are_sound, is_sound }
import ./playback { Stretch }
import ./session { Ms, Session }
import ./trouble { crawls_in, is_slow }
import ./what_if { best_in_time }

pub fn first_picture(stretches: [Stretch]) -> Ms? {
  stretches.first_where(stretch => stretch.screen is :playing(_))?.from
}

// `wait` is a stall in the first wait, with the reason that it would have as a freeze.
pub fn makes_a_freeze(session: Session, wait: Freeze) -> Bool {
  proved require are_sound(session, wait.parts)
  proved require wait.parts.size == 1
    or (wait.reason is :dead(_)) == is_mostly_dead(session, wait.parts)
  claim result == is_first_wait_a_freeze(session, wait.parts)

  would_be_a_freeze(session, wait.parts[0])
    or (wait.reason is :dead(_) and wait.parts[1..].any(part => {
      part.attempts.any(it => it.outcome == :failed) or not crawls_in(session, part).is_empty()
    }))
}

// Silence alone neither shows that the line failed nor hides it, but with any failure it's enough.
// Otherwise, short of a slow failure in the part itself, a smaller version in time clears the line.
fn would_be_a_freeze(session: Session, part: Part) -> Bool {
  proved require is_sound(session, part)
  claim result == is_first_part_a_freeze(session, part)

  attempts = part.attempts
  prove every request in requests_for(session, part) {
    attempts.has(request) == causes.counts(part, request)
  }

  if attempts.any(it => it.outcome == :failed)
      and is_most_of(session, silence_of(session, part), part.duration()) {
    return true
  }

  slow = attempts.filter(attempt => is_slow(session, attempt))
  if slow.any(it => it.outcome == :failed and it.finished > part.from) { return true }
  (slow.any(it => it.outcome == :failed) or not crawls_in(session, part).is_empty())
    and best_in_time(session, attempts, part.from) is none
}
