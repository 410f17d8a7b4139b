// Some players keep what they have when the viewer jumps, and others throw it all away. The log
// shows which. An emptied player starts afresh, and before it next does so, it asks again for
// something that had already arrived.
import ./session { Download, Ms, Session }

// For each press, whether it's a jump that emptied the player.
pub fn find_emptyings(session: Session) -> List<Bool> {
  requests = session.downloads().sorted_by(download => download.requested)
  var emptyings = List.filled(session.presses.size, false)
  var next_jump = session.end, next_fresh_start = session.end
  for i, press in reverse session.presses {
    :jump(to) = press.control else continue
    if made_between(requests, press.at, next_jump)
        .any(it => it.piece == session.film.piece_at(to)) {
      emptyings[i] = made_between(requests, press.at, next_fresh_start)
        .any(it => has_arrived(session.pieces[it.piece], press.at))
      next_fresh_start = press.at
    }

    next_jump = min(press.at, next_jump)
  }

  emptyings
}

// `requests` are in the order that they were made.
fn made_between(requests: [Download], from: Ms, to: Ms) -> [Download] {
  later = requests[requests.partition_point(request => request.requested < from)..]
  later[..later.partition_point(request => request.requested < to)]
}

fn has_arrived(downloads: [Download], clock: Ms) -> Bool {
  downloads.any(download => download.outcome == :arrived and download.finished <= clock)
}
