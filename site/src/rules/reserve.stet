// The reserve is the film that could be played from the playhead on without meeting a gap.
import ./drops { is_held }
import ./playback { Stretch }
import ./session { Ms, Session }

pub data Level { clock: Ms, reserve: Int }

// The first piece, from `first` on, that the player doesn't hold.
fn first_gap(session: Session, first: Int, emptied_at: Ms, clock: Ms) -> Int {
  require 0 <= first <= session.pieces.size
  claim first <= result <= session.pieces.size
  claim every piece in first..result { session.held_copy(piece, emptied_at, clock) is not none }
  claim result == session.pieces.size or session.held_copy(result, emptied_at, clock) is none

  var piece = first
  while piece < session.pieces.size and session.held_copy(piece, emptied_at, clock) is not none {
    piece += 1
  }

  piece
}

// The same, for one search after another. Until the player is emptied it loses nothing, so each
// piece that's passed gets a shortcut to the gap, and no jump has the whole film searched again.
fn first_gap_again(
  session: Session,
  first: Int,
  emptied_at: Ms,
  clock: Ms,
  edit shortcuts: Map<Int, Int>,
) -> Int {
  var piece = first, passed = List<Int>()
  while piece < session.pieces.size
      and (shortcuts.has(piece) or session.held_copy(piece, emptied_at, clock) is not none) {
    passed.push(piece)
    piece = shortcuts.get(piece) else (piece + 1)
  }

  for held in passed { shortcuts[held] = piece }
  piece
}

fn reserve_before(session: Session, gap: Int, position: Int) -> Int {
  max(session.film.start_of(gap) - position, 0)
}

spec fn is_playable(session: Session, stretch: Stretch, clock: Ms, ahead: Int) -> Bool {
  position = stretch.position_at(clock) + ahead
  0 <= position < session.film.length
    and (any download in session.pieces[position / session.film.piece_length] {
      is_held(session, download, stretch.emptied_at, clock)
    })
}

pub fn reserve_at(session: Session, stretch: Stretch, clock: Ms) -> Int {
  // All of it is held, and it stops only at a missing piece or at the film's end.
  claim every ahead in 0..result { is_playable(session, stretch, clock, ahead) }
  claim result >= 0 and not is_playable(session, stretch, clock, result)

  position = stretch.position_at(clock)
  gap = first_gap(session, session.film.piece_at(position), stretch.emptied_at, clock)
  reserve_before(session, gap, position)
}

// The corners of the reserve's graph, which is straight between them. Where the reserve leaps, two
// levels share a clock time.
pub fn reserve_levels(session: Session, stretches: [Stretch]) -> List<Level> {
  arrivals =
    session.downloads().filter(it => it.outcome == :arrived).map(it => it.finished).sorted()
  var levels = List<Level>(), shortcuts = Map<Int, Int>()
  for i, stretch in stretches {
    if i > 0 and stretch.emptied_at != stretches[i - 1].emptied_at { shortcuts.clear() }
    piece = session.film.piece_at(stretch.position)
    first = arrivals.partition_point(clock => clock <= stretch.from)
    last = arrivals.partition_point(clock => clock < stretch.to)
    var from = stretch.from
    for to in arrivals[first..last] + [stretch.to] {
      gap = first_gap_again(session, piece, stretch.emptied_at, from, edit shortcuts)
      for clock in [from, to] {
        level = Level { clock, reserve: reserve_before(session, gap, stretch.position_at(clock)) }
        if levels.last() != level { levels.push(level) }
      }

      from = to
    }
  }

  levels
}
