// A player for the tiny sessions that steps through each millisecond, written from README.md's
// rules. It shares no code with the replay.
import ../rules/playback { Screen }
import ../rules/session { Amounts, Download, Session }

// `store` has the copy of each piece that the player holds.
pub data Frame {
  screen: Screen,
  position: Int,
  jumped_at: Int,
  emptied_at: Int,
  store: Map<Int, Download>,
}

// The first piece, from the playhead on, that the player doesn't hold.
pub fn Frame.missing_piece(self, session: Session) -> Int {
  var piece = @position / session.film.piece_length
  while @store.has(piece) { piece += 1 }
  piece
}

// There's a frame for each millisecond, and one for the session's very end.
pub fn step_through(session: Session) -> List<Frame> {
  // What a jump drops depends on when the next one comes. A first run that drops everything shows
  // that, since either way the film can't move on until the piece that it landed on comes again.
  // That run has both amounts 0.
  (emptyings, all) = (times_emptied(session), session.pieces.size)
  (_, jumps) = run(session, Amounts {}, Map.of(emptyings.keys(), at => (at, all)))
  run(session, session.amounts, Map.of(emptyings.keys(), at => {
    (at, first_passed_over(session, at, jumps.first_where(it => it > at) else session.end) else all)
  })).0
}

// `emptyings` says how many pieces are dropped at each time. This also gives the times of the jumps
// that weren't just repeats.
fn run(session: Session, amounts: Amounts, emptyings: Map<Int, Int>) -> (List<Frame>, List<Int>) {
  (length, piece_length) = (session.film.length, session.film.piece_length)
  var frames = List<Frame>(), jumps = List<Int>()
  var position: Int = session.start_position
  var landed: Int? = if position > 0 { position } else { none }
  var is_paused = false, emptied_at = 0, store = Map<Int, Download>()
  var is_waiting = false, has_moved = false
  for clock in 0..=session.end {
    for it in arrivals(session, clock) {
      if it.requested < clock { store[it.piece] = it }
    }

    for pressed in session.presses.filter(it => it.at == clock and clock < session.end) {
      match pressed.control {
        :pause => is_paused = true
        :resume => is_paused = false
        :jump(to) => {
          if landed != position or min(to, length) != position { jumps.push(clock) }
          position = min(to, length)
          landed = position
        }
      }
    }

    if emptyings.get(clock) is some(dropped) {
      store.retain((piece, _) => piece >= dropped)
      emptied_at = clock
      jumps.push(clock)
    }

    // A download that takes no time comes after any jump.
    for it in arrivals(session, clock) {
      if it.requested == clock { store[it.piece] = it }
    }

    if jumps.last() == clock { (is_waiting, has_moved) = (false, false) }
    var reserve = 0
    while position + reserve < length and store.has((position + reserve) / piece_length) {
      reserve += 1
    }

    amount = if has_moved { amounts.to_refill } else { amounts.to_start }
    if reserve == 0 {
      is_waiting = true
    } else if reserve >= amount or position + reserve == length {
      is_waiting = false
    }

    screen: Screen = if position == length {
      :over
    } else if is_paused {
      :paused
    } else if not is_waiting and store.get(position / piece_length) is some(download) {
      :playing(download)
    } else {
      :stalled
    }

    frames.push(Frame { screen, position, jumped_at: jumps.last() else 0, emptied_at, store })
    if screen is :playing(_) { (position, has_moved) = (position + 1, true) }
  }

  (frames, jumps)
}

// What arrives in this millisecond, in the order that it was requested.
pub fn arrivals(session: Session, clock: Int) -> List<Download> {
  session.downloads()
    .filter(it => it.finished == clock and it.outcome == :arrived)
    .sorted_by(it => it.requested)
}

fn first_passed_over(session: Session, at: Int, next_jump: Int) -> Int? {
  some(:jump(to)) = session.presses.last_where(
    it => it.at == at and it.control is :jump(_)
  )?.control else panic("only a jump empties the player")
  requests = session.downloads().filter(it => at <= it.requested < next_jump)
  landing = to / session.film.piece_length
  first = try requests.filter(it => it.piece == landing).map(it => it.requested).min()
  for piece in landing + 1..session.pieces.size {
    if session.pieces[piece].any(
      it => it.outcome == :arrived and it.requested < at and it.finished <= at
    )
        and not requests.any(it => it.piece == piece)
        and requests.any(it => it.piece > piece and it.requested > first) {
      return piece
    }
  }

  none
}

// When the player was emptied, found from README.md's rule by stepping through the log twice.
fn times_emptied(session: Session) -> Set<Int> {
  var afresh = Set<Int>(), landed: (Int, Int)? = none
  for clock in 0..session.end {
    for i, pressed in session.presses {
      if pressed.at == clock and pressed.control is :jump(to) {
        landed = (i, to / session.film.piece_length)
      }
    }

    (i, piece) = landed else continue
    if session.downloads().any(it => it.requested == clock and it.piece == piece) { afresh.add(i) }
  }

  var times = Set<Int>(), began = 0, had = Set<Int>(), arrived = Set<Int>()
  for clock in 0..session.end {
    for it in arrivals(session, clock) {
      if it.requested < clock { arrived.add(it.piece) }
    }

    for i, pressed in session.presses {
      if pressed.at == clock and afresh.has(i) { (began, had) = (clock, arrived) }
    }

    for it in arrivals(session, clock) { arrived.add(it.piece) }
    if session.downloads().any(it => it.requested == clock and had.has(it.piece)) {
      times.add(began)
    }
  }

  times
}
