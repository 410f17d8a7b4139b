// What a jump that empties the player throws away. Many players keep part of their reserve, and the
// log shows it when they go on beyond some pieces without asking for them again.
import ./emptying { empties_player }
import ./session { Download, Session, has_arrived, is_paused_at }

// A jump that empties the player drops the piece that it lands on. So the film has moved on only if
// it was unpaused at some time after that piece came again.
spec fn has_moved_on(session: Session, jump: Int, clock: Int) -> Bool {
  press = session.presses[jump]
  press.control is :jump(to)
    and (any earlier in press.at..clock {
      not is_paused_at(session.presses, earlier)
        and (any download in session.pieces[to / session.film.piece_length] {
          download.outcome == :arrived and press.at < download.finished <= earlier
        })
    })
}

// The later press is a jump, and isn't just a repeat of this one that changes nothing.
spec fn is_new_jump(session: Session, jump: Int, later: Int) -> Bool {
  session.presses[later].control is :jump(_)
    and (session.presses[later].control != session.presses[jump].control
      or empties_player(session, later)
      or has_moved_on(session, jump, session.presses[later].at))
}

// The request was made from this jump until the next.
spec fn follows(session: Session, jump: Int, request: Download) -> Bool {
  session.presses[jump].at <= request.requested < session.end
    and (every later in jump + 1..session.presses.size {
      not is_new_jump(session, jump, later) or request.requested < session.presses[later].at
    })
}

pub spec fn passes_over(session: Session, jump: Int, piece: Int) -> Bool {
  :jump(to) = session.presses[jump].control else return false
  landing = to / session.film.piece_length
  piece > landing
    and has_arrived(session, piece, session.presses[jump].at)
    and (every request in session.downloads() {
      not follows(session, jump, request) or request.piece != piece
    })
    and (any beyond in session.downloads() {
      follows(session, jump, beyond)
        and beyond.piece > piece
        and (any first in session.downloads() {
          follows(session, jump, first)
            and first.piece == landing
            and first.requested < beyond.requested
        })
    })
}

// A jump that empties the player drops the pieces before the first that's passed over.
spec fn drops_piece(session: Session, press: Int, piece: Int) -> Bool {
  empties_player(session, press)
    and (every other in 0..=piece { not passes_over(session, press, other) })
}

// A jump has dropped this download, if the player was last emptied at `emptied_at`.
pub spec fn is_dropped(session: Session, download: Download, emptied_at: Int) -> Bool {
  any i, press in session.presses {
    download.finished <= press.at <= emptied_at and drops_piece(session, i, download.piece)
  }
}

pub spec fn is_held(session: Session, download: Download, emptied_at: Int, clock: Int) -> Bool {
  download.outcome == :arrived
    and download.finished <= clock
    and not is_dropped(session, download, emptied_at)
}
