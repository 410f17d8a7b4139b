// The reserve is the film that could be played from the playhead on without meeting a gap.
import ./drops { Drops, are_drops_of, is_held }
import ./playback { Stretch }
import ./session { Ms, Session }
import ./waiting { amount_needed, holds_enough }

pub data Level { clock: Ms, reserve: Int }

// The first piece, from `first` on, that the player doesn't hold.
fn first_gap(session: Session, drops: Drops, first: Int, emptied_at: Ms, clock: Ms) -> Int {
  proved require are_drops_of(session, drops)
  require 0 <= first <= session.pieces.size
  claim first <= result <= session.pieces.size
  claim every piece in first..result {
    drops.held_copy(session, piece, emptied_at, clock) is not none
  }

  claim result == session.pieces.size or drops.held_copy(session, result, emptied_at, clock) is none

  var piece = first
  while piece < session.pieces.size
      and drops.held_copy(session, piece, emptied_at, clock) is not none {
    piece += 1
  }

  piece
}

data Shortcut { gap: Size, found_at: Ms }

// The same, for one search after another. Each piece that's passed gets a shortcut to the gap, so
// no jump has the whole film searched again. A shortcut lasts until its own piece is dropped, since
// a jump that keeps a piece keeps all those beyond it.
fn first_gap_again(
  session: Session,
  drops: Drops,
  first: Size,
  emptied_at: Ms,
  clock: Ms,
  edit shortcuts: Map<Int, Shortcut>,
) -> Int {
  proved require are_drops_of(session, drops)

  var piece = first, passed = List<Int>()
  while piece < session.pieces.size {
    next = if shortcuts.get(piece) is some(shortcut)
        and not drops.has_dropped(session, piece, shortcut.found_at + 1, emptied_at) {
      shortcut.gap
    } else if drops.held_copy(session, piece, emptied_at, clock) is not none {
      piece + 1
    } else {
      break
    }

    passed.push(piece)
    piece = next
  }

  for held in passed { shortcuts[held] = Shortcut { gap: piece, found_at: clock } }
  piece
}

fn reserve_before(session: Session, gap: Int, position: Int) -> Int {
  max(session.film.start_of(gap) - position, 0)
}

spec fn is_playable(session: Session, stretch: Stretch, clock: Ms, ahead: Int) -> Bool {
  position = stretch.position_at(clock) + ahead
  0 <= position < session.film.length
    and (any download in session.pieces[position / session.film.piece_length] {
      is_held(session, download, stretch.emptied_at, clock)
    })
}

pub fn reserve_at(session: Session, drops: Drops, stretch: Stretch, clock: Ms) -> Int {
  proved require are_drops_of(session, drops)

  // All of it is held, and it stops only at a missing piece or at the film's end.
  claim every ahead in 0..result { is_playable(session, stretch, clock, ahead) }
  claim result >= 0 and not is_playable(session, stretch, clock, result)

  // A waiting player holds enough once it has some reserve, and that's at least the amount or
  // reaches the film's end.
  claim if stretch.screen is not :playing(_) and stretch.position < session.film.length {
    holds_enough(session, stretch, clock)
      == (result > 0
        and (result >= amount_needed(session, stretch.position, stretch.last_jump)
          or stretch.position + result == session.film.length))
  }

  position = stretch.position_at(clock)
  gap = first_gap(session, drops, session.film.piece_at(position), stretch.emptied_at, clock)
  reserve_before(session, gap, position)
}

// The corners of the reserve's graph, which is straight between them. Where the reserve leaps, two
// levels share a clock time.
pub fn reserve_levels(session: Session, drops: Drops, stretches: [Stretch]) -> List<Level> {
  proved require are_drops_of(session, drops)

  arrivals =
    session.downloads().filter(it => it.outcome == :arrived).map(it => it.finished).sorted()
  var levels = List<Level>(), shortcuts = Map<Int, Shortcut>()
  for stretch in stretches {
    piece = session.film.piece_at(stretch.position)
    first = arrivals.partition_point(clock => clock <= stretch.from)
    last = arrivals.partition_point(clock => clock < stretch.to)
    var from = stretch.from
    for to in arrivals[first..last] + [stretch.to] {
      gap = first_gap_again(session, drops, piece, stretch.emptied_at, from, edit shortcuts)
      for clock in [from, to] {
        level = Level { clock, reserve: reserve_before(session, gap, stretch.position_at(clock)) }
        if levels.last() != level { levels.push(level) }
      }

      from = to
    }
  }

  levels
}
