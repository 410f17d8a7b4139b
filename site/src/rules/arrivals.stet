// Finds the next piece that had arrived before a jump, without reading all those on the way.
import ./peaks { Peaks }
import ./same_moment { earliest_jump_after, has_arrived_before_jump }
import ./session { Ms, Session, longest_session }

// Each piece has the earliest time at which a jump would find it there. The search is for an early
// time, and Peaks only finds high values, so the times are negated.
pub type Arrivals { negated_times: Peaks }

pub spec fn are_arrivals_of(session: Session, arrivals: Arrivals) -> Bool {
  arrivals.negated_times.values.size == session.pieces.size
    and (every piece, negated in arrivals.negated_times.values {
      every at: Ms {
        (-negated <= at) == has_arrived_before_jump(session, piece, at)
      }
    })
}

pub fn Arrivals.new(session: Session) -> Arrivals {
  claim are_arrivals_of(session, result)

  negated_times = List.filled_by(session.pieces.size, piece => -first_arrival(session, piece))
  Arrivals { negated_times: Peaks(negated_times) }
}

// This is later than any clock if no copy ever arrived.
fn first_arrival(session: Session, piece: Int) -> Int {
  claim every at: Ms {
    (result <= at) == has_arrived_before_jump(session, piece, at)
  }

  session.pieces[piece]
      .filter(it => it.outcome == :arrived)
      .map(it => earliest_jump_after(it))
      .min()
    else (longest_session + 1)
}

// The first piece in `from..to` that had arrived before a jump at `at`.
pub fn Arrivals.first_before_jump(self, session: Session, at: Ms, from: Int, to: Int) -> Int? {
  proved require are_arrivals_of(session, self) and 0 <= from and to <= session.pieces.size
  claim if result is some(piece) {
    from <= piece < to and has_arrived_before_jump(session, piece, at)
  }

  claim every piece in from..(result else to) { not has_arrived_before_jump(session, piece, at) }

  // A time is early enough if it's below `at + 1`, and so if its negation is above this limit.
  @negated_times.first_above(-(at + 1), from, to)
}
