// What a jump that empties the player throws away. Many players keep part of their reserve, and the
// log shows it when they go on beyond some pieces without asking for them again.
import ./arrivals { Arrivals, are_arrivals_of }
import ./emptying { empties_player, find_emptyings }
import ./peaks { Peaks }
import ./requests { made_between, requests_of }
import ./same_moment {
  arrives_before_jump, earliest_jump_after, has_arrived_before_jump, precedes_jump,
}
import ./session {
  Download, Ms, Press, Session, is_in_order, is_left_paused, is_newest, is_paused_at,
}

// A jump that empties the player drops the piece that it lands on. So the film has moved on only if
// it was unpaused at some time after that piece came again.
spec fn has_moved_on(session: Session, jump: Int, clock: Int) -> Bool {
  press = session.presses[jump]
  press.control is :jump(to)
    and (any earlier in press.at..clock {
      not is_paused_at(session.presses, earlier)
        and (any download in session.pieces[to / session.film.piece_length] {
          download.outcome == :arrived
            and not precedes_jump(download, press.at)
            and download.finished <= earlier
        })
    })
}

// The later press is a jump, and isn't just a repeat of this one that changes nothing.
spec fn is_new_jump(session: Session, jump: Int, later: Int) -> Bool {
  session.presses[later].control is :jump(_)
    and (session.presses[later].control != session.presses[jump].control
      or empties_player(session, later)
      or has_moved_on(session, jump, session.presses[later].at))
}

// The request was made from this jump until the next.
spec fn follows(session: Session, jump: Int, request: Download) -> Bool {
  session.presses[jump].at <= request.requested < session.end
    and (every later in jump + 1..session.presses.size {
      not is_new_jump(session, jump, later) or request.requested < session.presses[later].at
    })
}

pub spec fn passes_over(session: Session, jump: Int, piece: Int) -> Bool {
  :jump(to) = session.presses[jump].control else return false
  landing = to / session.film.piece_length
  piece > landing
    and has_arrived_before_jump(session, piece, session.presses[jump].at)
    and (every request in session.downloads() {
      not follows(session, jump, request) or request.piece != piece
    })
    and (any beyond in session.downloads() {
      follows(session, jump, beyond)
        and beyond.piece > piece
        and (any first in session.downloads() {
          follows(session, jump, first)
            and first.piece == landing
            and first.requested < beyond.requested
        })
    })
}

// A jump that empties the player drops the pieces before the first that's passed over.
spec fn drops_piece(session: Session, press: Int, piece: Int) -> Bool {
  empties_player(session, press)
    and (every other in 0..=piece { not passes_over(session, press, other) })
}

// A jump has dropped this download, if the player was last emptied at `emptied_at`.
pub spec fn is_dropped(session: Session, download: Download, emptied_at: Int) -> Bool {
  any i, press in session.presses {
    precedes_jump(download, press.at)
      and press.at <= emptied_at
      and drops_piece(session, i, download.piece)
  }
}

pub spec fn is_held(session: Session, download: Download, emptied_at: Int, clock: Int) -> Bool {
  download.outcome == :arrived
    and download.finished <= clock
    and not is_dropped(session, download, emptied_at)
}

// For each press, how many pieces it dropped from the start of the film.
pub type Drops { counts: Peaks }

pub spec fn are_drops_of(session: Session, drops: Drops) -> Bool {
  drops.counts.values.size == session.presses.size
    and (every press, count in drops.counts.values {
      (count > 0) == empties_player(session, press)
        and (every piece in 0..session.pieces.size {
          (piece < count) == drops_piece(session, press, piece)
        })
    })
}

pub fn find_drops(session: Session) -> Drops {
  claim are_drops_of(session, result)

  // A jump never drops a piece that the player then passes over.
  claim every press, count in result.counts.values {
    every piece in 0..count { not passes_over(session, press, piece) }
  }

  requests = requests_of(session)
  emptyings = find_emptyings(session, requests)
  unpaused = last_unpaused(session.presses)
  arrivals = Arrivals(session)
  var counts = List<Int>()
  for i, press in session.presses {
    // The presses so far have their counts.
    invariant counts.size == i and every done, count in counts {
      (count > 0) == empties_player(session, done)
        and (every piece in 0..session.pieces.size {
          (piece < count) == drops_piece(session, done, piece)
        })
    }

    if not emptyings[i] {
      counts.push(0)
      continue
    }

    following = made_between(requests, press.at, next_jump(session, i, emptyings, unpaused))
    counts.push(first_passed_over(session, i, following, arrivals) else session.pieces.size)
  }

  Drops { counts: Peaks(counts) }
}

// For each press, the last millisecond before it in which the film wasn't paused, or else -1.
fn last_unpaused(presses: [Press]) -> List<Int> {
  proved require is_in_order(presses)
  claim result.size == presses.size
  claim every i, last in result { is_last_unpaused(presses, presses[i].at, last) }

  var lasts = List<Int>(), last = -1, clock = 0, is_paused = false
  for i, press in presses {
    invariant clock == (if i == 0 { 0 } else { presses[i - 1].at })
    invariant is_paused == is_left_paused(presses, i) and is_last_unpaused(presses, clock, last)

    if not is_paused and clock < press.at { last = press.at - 1 }
    lasts.push(last)
    clock = press.at
    if press.control is not :jump(_) { is_paused = press.control == :pause }
  }

  lasts
}

spec fn is_last_unpaused(presses: [Press], before: Int, last: Int) -> Bool {
  -1 <= last < before
    and (last == -1 or not is_paused_at(presses, last))
    and (every clock in last + 1..before { is_paused_at(presses, clock) })
}

// When the viewer next made a new jump, or else when the session ended.
fn next_jump(session: Session, jump: Size, emptyings: [Bool], unpaused: [Int]) -> Ms {
  proved require jump < session.presses.size and empties_player(session, jump)
  proved require emptyings.size == session.presses.size and unpaused.size == session.presses.size
  proved require every i, is_emptying in emptyings { is_emptying == empties_player(session, i) }
  proved require every i, last in unpaused {
    is_last_unpaused(session.presses, session.presses[i].at, last)
  }

  claim every request in session.downloads() {
    follows(session, jump, request) == (session.presses[jump].at <= request.requested < result)
  }

  first = session.presses[jump]
  :jump(to) = first.control else panic("only a jump empties the player")
  copies = session.pieces[session.film.piece_at(to)]
  for later in jump + 1..session.presses.size {
    (press, last) = (session.presses[later], unpaused[later])
    if press.control is not :jump(_) { continue }
    if press.control != first.control
        or emptyings[later]
        or copies.any(it => not arrives_before_jump(it, first.at) and it.has_arrived_by(last)) {
      return min(press.at, session.end)
    }
  }

  session.end
}

// `following` has the requests from this jump until the next.
fn first_passed_over(
  session: Session,
  jump: Size,
  following: [Download],
  arrivals: Arrivals,
) -> Int? {
  proved require jump < session.presses.size and empties_player(session, jump)
  proved require every request in following {
    session.downloads().has(request) and follows(session, jump, request)
  }

  proved require every request in session.downloads() {
    not follows(session, jump, request) or following.has(request)
  }

  proved require are_arrivals_of(session, arrivals)
  claim if result is some(piece) { piece > 0 and passes_over(session, jump, piece) }
  claim every piece in 0..(result else session.pieces.size) {
    not passes_over(session, jump, piece)
  }

  press = session.presses[jump]
  :jump(to) = press.control else panic("only a jump empties the player")
  landing = session.film.piece_at(to)
  first = try following.filter(it => it.piece == landing).min_by(it => it.requested)
  furthest = try following.filter(it => it.requested > first.requested).max_by(it => it.piece)
  var asked_for = Set<Int>()
  for request in following { asked_for.add(request.piece) }
  prove every piece: Int {
    asked_for.has(piece) == following.any(it => it.piece == piece)
  }

  prove every piece in 0..session.pieces.size {
    passes_over(session, jump, piece)
      == (landing < piece < furthest.piece
        and has_arrived_before_jump(session, piece, press.at)
        and not asked_for.has(piece))
  }

  var from = landing + 1
  while arrivals.first_before_jump(session, press.at, from, furthest.piece) is some(piece) {
    invariant from > landing and every before in 0..from { not passes_over(session, jump, before) }

    if not asked_for.has(piece) { return piece }
    from = piece + 1
  }

  none
}

pub fn Drops.is_emptying(self, press: Int) -> Bool { @counts.values[press] > 0 }

// Whether a jump at any time from `since` to `until` dropped the piece.
pub fn Drops.has_dropped(self, session: Session, piece: Int, since: Int, until: Int) -> Bool {
  proved require are_drops_of(session, self) and 0 <= piece < session.pieces.size
  claim result == any i, press in session.presses {
    since <= press.at <= until and drops_piece(session, i, piece)
  }

  if since > until { return false }
  from = session.presses.partition_point(press => press.at < since)
  to = session.presses.partition_point(press => press.at <= until)
  @counts.first_above(piece, from, to) is not none
}

// Whether a jump dropped this very download, if the player was last emptied at `emptied_at`.
pub fn Drops.has_dropped_copy(self, session: Session, download: Download, emptied_at: Ms) -> Bool {
  proved require are_drops_of(session, self) and download.piece < session.pieces.size
  claim result == is_dropped(session, download, emptied_at)

  @has_dropped(session, download.piece, earliest_jump_after(download), emptied_at)
}

// The copy of a piece that the player holds at `clock`, which is the newest to have arrived.
pub fn Drops.held_copy(self, session: Session, piece: Int, emptied_at: Ms, clock: Ms) -> Download? {
  proved require are_drops_of(session, self) and 0 <= piece < session.pieces.size
  claim if result is some(held) {
    is_newest(session.pieces[piece], held, clock) and is_held(session, held, emptied_at, clock)
  }

  claim (result is none)
    == every download in session.pieces[piece] { not is_held(session, download, emptied_at, clock) }

  newest = try session.newest_copy(piece, clock)
  if @has_dropped_copy(session, newest, emptied_at) { none } else { newest }
}
