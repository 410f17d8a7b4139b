// Dead time is the time in a freeze when nothing useful was on its way.
import ./causes { silence_in }
import ./parts { Part, are_sound, is_sound }
import ./session { Session }
import ./silence { silence_between }
import ./trouble { crawls_in, is_slow }

pub fn dead_time(session: Session, parts: [Part]) -> Int {
  proved require are_sound(session, parts)
  claim result == causes.dead_time(session, parts)
  claim parts.sum(part => silence_in(session, part))
    <= result
    <= parts[parts.size - 1].to - parts[0].from
  claim if every part in parts[1..] {
    silence_in(session, part) == 0 and not causes.is_dead_throughout(session, part)
  } {
    result == silence_in(session, parts[0])
  }

  var time = silence_of(session, parts[0])
  for i, part in parts[1..] {
    invariant 0 <= time <= parts[i].to - parts[0].from

    time += if is_dead_throughout(session, part) {
      part.duration()
    } else {
      silence_of(session, part)
    }
  }

  time
}

// A part after the first counts as dead time from end to end if this is so.
pub fn is_dead_throughout(session: Session, part: Part) -> Bool {
  claim if is_sound(session, part) { result == causes.is_dead_throughout(session, part) }

  not crawls_in(session, part).is_empty()
    or part.attempts.any(it => it.outcome == :failed and is_slow(session, it))
}

pub fn silence_of(session: Session, part: Part) -> Int {
  proved require is_sound(session, part)
  claim result == silence_in(session, part) and 0 <= result <= part.duration()

  silence_between(session.pieces[part.piece], part.from, part.to)
}

// It takes this much silence, or dead time, to make an outage.
pub fn is_most_of(session: Session, time: Int, whole: Int) -> Bool {
  time * 2 > whole and time > session.film.piece_length
}
