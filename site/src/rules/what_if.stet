// What would have happened if the player had asked for a smaller version of a piece.
import ./session { Download, Ms, Quality, Session }

// A smaller version, requested at the same moment as `download` and carried at the same speed.
pub data WhatIf { download: Download, quality: Quality, bytes: Int, arrival: Int }

// The milliseconds of film in a download's piece, which are fewer in a short last one.
spec fn film_in(session: Session, download: Download) -> Int {
  film_left = session.film.length - download.piece * session.film.piece_length
  max(min(film_left, session.film.piece_length), 0)
}

// A speed is worked out from at least a millisecond.
pub spec fn time_taken(download: Download) -> Int { max(download.finished - download.requested, 1) }

// The rule for blaming quality. It has no division, so no rounding can favor the smaller version.
pub spec fn would_arrive_by(session: Session, what_if: WhatIf, deadline: Int) -> Bool {
  real = what_if.download
  is_smaller = what_if.quality.kbps < real.quality.kbps and what_if.bytes < real.bytes
  is_fairly_sized = if real.outcome == :arrived {
    what_if.bytes * real.quality.kbps >= real.bytes * what_if.quality.kbps
  } else {
    what_if.bytes * 8 >= what_if.quality.kbps * film_in(session, real)
  }

  session.qualities.has(what_if.quality)
    and is_smaller
    and is_fairly_sized
    and what_if.bytes * time_taken(real) <= real.bytes * (deadline - real.requested)
}

// Whether the piece in this quality would have come by the deadline, at the size that README.md
// gives it. The rule above is enough to allow blame, and this one demands it.
pub spec fn would_come_by(
  session: Session,
  real: Download,
  quality: Quality,
  deadline: Int,
) -> Bool {
  bytes = if real.outcome == :arrived {
    (real.bytes * quality.kbps).ceil_div(real.quality.kbps)
  } else {
    (quality.kbps * film_in(session, real)).ceil_div(8)
  }

  quality.kbps < real.quality.kbps
    and bytes < real.bytes
    and bytes * time_taken(real) <= real.bytes * (deadline - real.requested)
}

// This is none unless that version is smaller than what came through, since the log says nothing
// about the speed of any bytes beyond those.
pub fn what_if(session: Session, download: Download, quality: Quality) -> WhatIf? {
  claim if result is some(found) { found.download == download and found.quality == quality }
  claim if result is some(found) and session.qualities.has(quality) {
    would_arrive_by(session, found, found.arrival)
      and not would_arrive_by(session, found, found.arrival - 1)
  }

  // The size that a bit rate implies is never for more film than there is.
  claim if result is some(found) and download.outcome != :arrived {
    film_left = max(session.film.length - download.piece * session.film.piece_length, 0)
    found.bytes * 8 < quality.kbps * film_left + 8
  }

  claim every deadline: Ms {
    would_come_by(session, download, quality, deadline)
      == (result is some(found) and found.arrival <= deadline)
  }

  // A busy scene is large in every quality. Only a whole download shows how busy it was.
  bytes = if download.outcome == :arrived {
    (download.bytes * quality.kbps).ceil_div(download.quality.kbps)
  } else {
    (quality.kbps * session.film.length_of(download.piece)).ceil_div(8)
  }

  if quality.kbps >= download.quality.kbps or bytes >= download.bytes { return none }
  arrival = download.requested + (bytes * download.measured_time()).ceil_div(download.bytes)
  WhatIf { download, quality, bytes, arrival }
}

// The best picture that would have arrived by the deadline, in place of any of these attempts.
pub fn best_in_time(session: Session, attempts: [Download], deadline: Ms) -> WhatIf? {
  claim if result is some(best) {
    attempts.has(best.download) and would_arrive_by(session, best, deadline)
  }

  claim if result is some(best) {
    would_come_by(session, best.download, best.quality, deadline)
  }

  claim every attempt in attempts {
    every quality in session.qualities {
      if would_come_by(session, attempt, quality, deadline) {
        result is some(best) and best.quality.kbps >= quality.kbps
      }
    }
  }

  var best: WhatIf? = none
  for attempt in attempts {
    for quality in session.qualities {
      found = what_if(session, attempt, quality) else continue
      if found.arrival <= deadline and quality.kbps > (best?.quality.kbps else 0) { best = found }
    }
  }

  best
}
