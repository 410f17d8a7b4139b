// Some players keep what they have when the viewer jumps, and others throw some or all of it away.
// The log shows which. An emptied player starts afresh, and before it next does so, it asks again
// for something that had already arrived. drops.stet works out how much it threw away.
import ./requests { are_requests_of, made_between }
import ./same_moment { arrives_before_jump, has_arrived_before_jump }
import ./session { Download, Session }

spec fn is_jump(session: Session, press: Int) -> Bool { session.presses[press].control is :jump(_) }

// The press is a jump, and the piece that it landed on is requested before the next jump.
spec fn starts_afresh(session: Session, press: Int) -> Bool {
  session.presses[press].control is :jump(to)
    and (any request in session.downloads() {
      request.piece == to / session.film.piece_length
        and session.presses[press].at <= request.requested < session.end
        and (every later in press + 1..session.presses.size {
          not is_jump(session, later) or request.requested < session.presses[later].at
        })
    })
}

pub spec fn empties_player(session: Session, press: Int) -> Bool {
  starts_afresh(session, press)
    and (any request in session.downloads() {
      session.presses[press].at <= request.requested < session.end
        and (every later in press + 1..session.presses.size {
          not starts_afresh(session, later) or request.requested < session.presses[later].at
        })
        and has_arrived_before_jump(session, request.piece, session.presses[press].at)
    })
}

// For each press, whether it's a jump that emptied the player.
pub fn find_emptyings(session: Session, requests: [Download]) -> List<Bool> {
  proved require are_requests_of(session, requests)
  claim result.size == session.presses.size
  claim every press, is_emptying in result { is_emptying == empties_player(session, press) }

  var emptyings = List.filled(session.presses.size, false)
  var next_jump = session.end, next_fresh_start = session.end
  for i, press in reverse session.presses {
    // The presses before this one are untouched.
    invariant every earlier in 0..i { not emptyings[earlier] }

    // The later ones have their answers.
    invariant every later in i..session.presses.size {
      emptyings[later] == empties_player(session, later)
    }

    invariant next_jump <= session.end and next_fresh_start <= session.end
    invariant every later in i..session.presses.size {
      not is_jump(session, later) or next_jump <= session.presses[later].at
    }

    invariant next_jump == session.end or any later in i..session.presses.size {
      is_jump(session, later) and next_jump == session.presses[later].at
    }

    invariant every later in i..session.presses.size {
      not starts_afresh(session, later) or next_fresh_start <= session.presses[later].at
    }

    invariant next_fresh_start == session.end or any later in i..session.presses.size {
      starts_afresh(session, later) and next_fresh_start == session.presses[later].at
    }

    :jump(to) = press.control else continue
    if made_between(requests, press.at, next_jump)
        .any(it => it.piece == session.film.piece_at(to)) {
      emptyings[i] = made_between(requests, press.at, next_fresh_start)
        .any(it => session.pieces[it.piece].any(earlier => arrives_before_jump(earlier, press.at)))
      prove starts_afresh(session, i)
      prove every request in requests {
        session.pieces[request.piece].any(earlier => arrives_before_jump(earlier, press.at))
          == has_arrived_before_jump(session, request.piece, press.at)
      }

      prove emptyings[i] == empties_player(session, i)
      next_fresh_start = min(press.at, next_fresh_start)
    }

    next_jump = min(press.at, next_jump)
  }

  emptyings
}
