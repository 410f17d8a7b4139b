// Cuts a stall into one part for each piece that's missing in turn.
import ./causes
import ./playback {
  Jump, Stretch, awaits_a_piece, is_continuous, last_jump_or_start, last_jump_time, stretch_at,
}
import ./same_moment { is_made_before_end }
import ./session { Download, Ms, Session }
import ./stalls { is_whole_stall }
import ./waiting { begins_with_jump }

// This is all that's needed to judge the part, and tell of it, as a freeze by itself.
pub data Part {
  from: Ms,
  to: Ms,
  piece: Size,
  attempts: List<Download>,  // These are the requests for the piece that count.
  position: Ms,
  emptied_at: Ms,
  last_jump: Jump?,
  ends_with_jump: Bool,  // The viewer makes a new jump at `to`.
} where from < to

pub fn Part.duration(self) -> Int { @to - @from }

pub fn Part.first_attempt(self) -> Download? { @attempts.min_by(attempt => attempt.requested) }

// The part is for a piece of the film, and lists just the requests that count.
pub spec fn is_sound(session: Session, part: Part) -> Bool {
  part.piece < session.pieces.size
    and last_jump_time(part.last_jump) <= part.from
    and part.attempts == session.pieces[part.piece].filter(it => causes.counts(part, it))
}

// So is each of these, and each begins where the one before ends, with another piece.
pub spec fn are_sound(session: Session, parts: [Part]) -> Bool {
  parts.size > 0
    and (every part in parts { is_sound(session, part) })
    and (every i in 1..parts.size {
      parts[i].from == parts[i - 1].to and parts[i].piece != parts[i - 1].piece
    })
}

// The replay has the player waiting for this piece for all of this time.
spec fn is_awaited(stretches: [Stretch], from: Int, to: Int, piece: Size?) -> Bool {
  every stretch in stretches {
    if stretch.from < to and from < stretch.to { stretch.awaited == piece }
  }
}

spec fn is_part_of(stretches: [Stretch], stall: Stretch, part: Part) -> Bool {
  is_awaited(stretches, part.from, part.to, part.piece)
    and part.position == stall.position
    and part.emptied_at == stall.emptied_at
    and part.last_jump == stall.last_jump
    and part.ends_with_jump
      == stretches.any(next => next.from == part.to and begins_with_jump(next))
}

pub spec fn are_parts_of(stretches: [Stretch], stall: Stretch, parts: [Part]) -> Bool {
  parts.size > 0
    and parts[0].from == stall.from
    and parts[parts.size - 1].to == stall.to
    and (every part in parts { is_part_of(stretches, stall, part) })
}

pub fn parts_of(session: Session, stretches: [Stretch], stall: Stretch) -> List<Part> {
  proved require is_continuous(session, stretches)
  proved require every stretch in stretches { awaits_a_piece(session, stretch) }
  proved require is_whole_stall(stretches, stall.from, stall.to, stall.position)
  proved require last_jump_time(stall.last_jump) <= stall.from
  claim are_parts_of(stretches, stall, result) and are_sound(session, result)
  claim if session.amounts.are_zero() {
    result.size == 1 and result[0].piece == stall.position / session.film.piece_length
  }

  during = stretches_in(session, stretches, stall)
  var parts = List<Part>(), from = stall.from
  for i, stretch in during {
    invariant from == (parts.last()?.to else stall.from) and stall.from <= from
    invariant if i < during.size {
      from <= during[i].from
        and is_awaited(stretches, from, during[i].to, during[i].awaited)
        and parts.last()?.piece != during[i].awaited
    } else {
      from == stall.to
    }

    invariant parts.is_empty() or (parts[0].from == stall.from and are_sound(session, parts))

    if i + 1 < during.size and during[i + 1].awaited == stretch.awaited { continue }

    piece = stretch.awaited else panic("a stalled player is waiting")

    // What was over before the last jump belongs to an earlier visit to this piece.
    since = last_jump_or_start(stall.last_jump)
    ends_with_jump = stretch_at(stretches, stretch.to).last_jump?.at == stretch.to
    prove ends_with_jump
      == stretches.any(next => next.from == stretch.to and begins_with_jump(next))
    parts.push(Part {
      from,
      to: stretch.to,
      piece,
      attempts: session.pieces[piece].filter(it => {
        it.finished > since and is_made_before_end(it, stretch.to, ends_with_jump)
      }),
      position: stall.position,
      emptied_at: stall.emptied_at,
      last_jump: stall.last_jump,
      ends_with_jump,
    })

    from = stretch.to
  }

  parts
}

// The stretches that were joined to make the stall.
fn stretches_in(session: Session, stretches: [Stretch], stall: Stretch) -> [Stretch] {
  proved require is_continuous(session, stretches)
  proved require every stretch in stretches { awaits_a_piece(session, stretch) }
  proved require is_whole_stall(stretches, stall.from, stall.to, stall.position)
  claim result.size > 0 and result[0].from == stall.from and result[result.size - 1].to == stall.to
  claim every i in 1..result.size { result[i].from == result[i - 1].to }
  claim every stretch in result {
    is_awaited(stretches, stretch.from, stretch.to, stretch.awaited)
      and stretch.screen == :stalled
      and stretch.position == stall.position
      and awaits_a_piece(session, stretch)
  }

  first = stretches.partition_point(stretch => stretch.from < stall.from)
  stretches[first..stretches.partition_point(stretch => stretch.from < stall.to)]
}
