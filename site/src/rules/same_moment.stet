// The order of things that happen in the same millisecond. First the downloads that were under way
// end, then the viewer jumps, and then new requests are made. So a download that takes no time is
// requested, and arrives, after a jump at that moment.
import ./session { Download, Session }

pub spec fn precedes_jump(download: Download, at: Int) -> Bool {
  download.requested < at and download.finished <= at
}

pub spec fn has_arrived_before_jump(session: Session, piece: Int, at: Int) -> Bool {
  0 <= piece < session.pieces.size
    and (any download in session.pieces[piece] {
      download.outcome == :arrived and precedes_jump(download, at)
    })
}

// The earliest time at which a jump would come after the download.
pub fn earliest_jump_after(download: Download) -> Int {
  claim every at: Int { (result <= at) == precedes_jump(download, at) }

  max(download.finished, download.requested + 1)
}

pub fn arrives_before_jump(download: Download, at: Int) -> Bool {
  download.outcome == :arrived and earliest_jump_after(download) <= at
}

// Whether the request was made before a wait ended. One that takes no time is made before the end
// that it brings, unless a jump at that moment has ended the wait already.
pub fn is_made_before_end(request: Download, end: Int, ends_with_jump: Bool) -> Bool {
  request.requested < end or (request.finished == end and not ends_with_jump)
}
