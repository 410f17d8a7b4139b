// A player asks for pieces in order. So if it stalls for one that it never asked for, and yet asks
// for a later one, the log has probably lost a row.
import ./peaks { Peaks }
import ./playback { Stretch, awaits_a_piece, last_jump_or_start, last_jump_time }
import ./requests { requests_of }
import ./session { Session }

// A piece with no row stays missing until its stall ends, so a stall shows this just if one of its
// stretches does.
spec fn shows_a_lost_row(session: Session, stretch: Stretch) -> Bool {
  stretch.screen == :stalled
    and stretch.awaited is some(piece)
    and session.pieces[piece].is_empty()
    and (any request in session.downloads() {
      request.piece > piece and last_jump_time(stretch.last_jump) <= request.requested < stretch.to
    })
}

// The missing piece of the first stall that shows a lost row.
pub fn find_lost_row(session: Session, stretches: [Stretch]) -> Size? {
  proved require every stretch in stretches { awaits_a_piece(session, stretch) }
  claim (result is none) == every stretch in stretches { not shows_a_lost_row(session, stretch) }
  claim if result is some(piece) {
    any i, stretch in stretches {
      shows_a_lost_row(session, stretch)
        and stretch.awaited == piece
        and (every earlier in 0..i { not shows_a_lost_row(session, stretches[earlier]) })
    }
  }

  // A log in which every missing piece has a row gets no warning.
  claim if result is some(piece) {
    session.downloads().all(it => it.piece != piece)
      and stretches.any(it => it.screen == :stalled and it.awaited == piece)
  }

  requests = requests_of(session)
  pieces = Peaks(requests.map(request => Int(request.piece)))
  for stretch in stretches {
    piece = stretch.awaited else continue
    if stretch.screen != :stalled or not session.pieces[piece].is_empty() { continue }
    since = last_jump_or_start(stretch.last_jump)
    from = requests.partition_point(request => request.requested < since)
    to = requests.partition_point(request => request.requested < stretch.to)
    if pieces.first_above(piece, from, to) is not none { return piece }
  }

  none
}
