// Cuts a stall into one part for each piece that's missing in turn.
import ./causes
import ./playback { Jump, Stretch, is_replay }
import ./session { Download, Ms, Session }
import ./stalls { is_whole_stall }

// This is all that's needed to judge the part as a freeze by itself.
pub data Part {
  from: Ms,
  to: Ms,
  piece: Size,
  attempts: List<Download>,  // These are the requests for the piece that count.
  position: Ms,
  emptied_at: Ms,
  last_jump: Jump?,
} where from < to

pub fn Part.duration(self) -> Int { @to - @from }

// The part is for a piece of the film, and lists just the requests that count.
pub spec fn is_sound(session: Session, part: Part) -> Bool {
  part.piece < session.pieces.size
    and (part.last_jump?.at else 0) <= part.from
    and part.attempts == session.pieces[part.piece].filter(it => causes.counts(part, it))
}

// The parts cover the stall in order, and a new one begins just when another piece is missing.
pub spec fn are_parts_of(stretches: [Stretch], stall: Stretch, parts: [Part]) -> Bool {
  parts.size > 0
    and parts[0].from == stall.from
    and parts[parts.size - 1].to == stall.to
    and (every i in 1..parts.size {
      parts[i].from == parts[i - 1].to and parts[i].piece != parts[i - 1].piece
    })
    and (every part in parts {
      part.position == stall.position
        and part.emptied_at == stall.emptied_at
        and part.last_jump == stall.last_jump
        and (every stretch in stretches {
          if stretch.from < part.to and part.from < stretch.to { stretch.awaited == part.piece }
        })
    })
}

pub fn parts_of(session: Session, stretches: [Stretch], stall: Stretch) -> List<Part> {
  proved require is_replay(session, stretches)
  proved require is_whole_stall(stretches, stall.from, stall.to, stall.position)
  proved require (stall.last_jump?.at else 0) <= stall.from
  claim are_parts_of(stretches, stall, result)
  claim every part in result { is_sound(session, part) }

  first = stretches.partition_point(stretch => stretch.from < stall.from)
  end = stretches.partition_point(stretch => stretch.from < stall.to)
  var parts = List<Part>(), from = stall.from
  for i in first..end {
    stretch = stretches[i]
    if i + 1 < end and stretches[i + 1].awaited == stretch.awaited { continue }

    // What was over before the last jump belongs to an earlier visit to this piece.
    piece = stretch.awaited else panic("a stalled player is waiting")
    since = stall.last_jump?.at else 0
    parts.push(Part {
      from,
      to: stretch.to,
      piece,
      attempts: session.pieces[piece].filter(
        it => it.finished > since and it.requested < stretch.to
      ),
      position: stall.position,
      emptied_at: stall.emptied_at,
      last_jump: stall.last_jump,
    })

    from = stretch.to
  }

  parts
}
