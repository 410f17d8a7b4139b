// README.md's rule for when the player waits, written out for the claims. None of this runs.
import ./drops { is_held }
import ./playback { Jump, Stretch }
import ./session { Session }

pub spec fn holds(session: Session, piece: Int, emptied_at: Int, clock: Int) -> Bool {
  0 <= piece < session.pieces.size
    and (any download in session.pieces[piece] { is_held(session, download, emptied_at, clock) })
}

// The missing piece is the first, from the playhead on, that isn't held.
pub spec fn is_missing(
  session: Session,
  position: Int,
  emptied_at: Int,
  clock: Int,
  piece: Int,
) -> Bool {
  playhead = position / session.film.piece_length
  playhead <= piece < session.pieces.size
    and not holds(session, piece, emptied_at, clock)
    and (every before in playhead..piece { holds(session, before, emptied_at, clock) })
}

// The film hasn't moved if the playhead is where the start, or the last jump, put it.
pub spec fn amount_needed(session: Session, position: Int, last_jump: Jump?) -> Int {
  if position == (last_jump?.to else 0) {
    session.amounts.to_start
  } else {
    session.amounts.to_refill
  }
}

// The player holds the playhead's piece, and every later one that begins less than the amount
// ahead. `reserve_at` claims that this is so just if the reserve is enough.
pub spec fn holds_enough(session: Session, stretch: Stretch, clock: Int) -> Bool {
  playhead = stretch.position / session.film.piece_length
  holds(session, playhead, stretch.emptied_at, clock)
    and (every piece in playhead + 1..session.pieces.size {
      piece * session.film.piece_length
          >= stretch.position + amount_needed(session, stretch.position, stretch.last_jump)
        or holds(session, piece, stretch.emptied_at, clock)
    })
}

pub spec fn begins_with_jump(stretch: Stretch) -> Bool {
  stretch.last_jump is some(jump) and jump.at == stretch.from
}

// A wait begins at a piece that isn't held, and lasts until the player holds enough or the viewer
// makes a new jump. A pause makes no difference.
pub spec fn waits_by_rule(session: Session, was_waiting: Bool, stretch: Stretch) -> Bool {
  playhead = stretch.position / session.film.piece_length
  (stretch.awaited is not none)
    == (stretch.position < session.film.length
      and (not holds(session, playhead, stretch.emptied_at, stretch.from)
        or (was_waiting
          and not begins_with_jump(stretch)
          and not holds_enough(session, stretch, stretch.from))))
}
