// What a log says about one viewing: the film, each download, and what the viewer did.

pub const longest_session = 12 * 60 * 60 * 1000

// Milliseconds, either since the viewer pressed Play or since the film's first frame.
pub type Ms = Int where 0 <= it <= longest_session
pub type ByteCount = Int where 0 <= it <= 1_000_000_000
pub type Kbps = Int where 1 <= it <= 1_000_000

// A film is cut into pieces of one length, counted from 0. The last may be shorter.
pub data Film { length: Ms, piece_length: Ms } where length > 0 and piece_length > 0

pub fn Film.piece_count(self) -> Int { (@length - 1) / @piece_length + 1 }

pub fn Film.piece_at(self, position: Ms) -> Int { position / @piece_length }

pub fn Film.start_of(self, piece: Int) -> Ms { min(piece * @piece_length, @length) }

pub fn Film.end_of(self, piece: Int) -> Ms { @start_of(piece + 1) }

pub fn Film.length_of(self, piece: Size) -> Ms {
  if piece < @piece_count() { @end_of(piece) - @start_of(piece) } else { 0 }
}

pub data Quality { name: Text, kbps: Kbps }

// A request fails when the network lets it down, and is canceled when the player gives it up.
// Either way, its bytes were paid for and can't be played.
pub type Outcome = arrived | failed | canceled

pub data Download {
  line: Int,  // Its line in the log tells it apart from every other download.
  piece: Size,
  quality: Quality,
  requested: Ms,
  finished: Ms,
  bytes: ByteCount,
  outcome: Outcome,
} where requested < finished or (requested == finished and outcome == :arrived)

pub fn Download.duration(self) -> Ms { @finished - @requested }

// A download that takes no time has its speed worked out from one millisecond.
pub fn Download.measured_time(self) -> Ms { max(@duration(), 1) }

// The measured speed. A bit in a millisecond is a kilobit in a second.
pub fn Download.kbps(self) -> Int { @bytes * 8 / @measured_time() }

pub fn Download.has_arrived_by(self, clock: Int) -> Bool {
  @outcome == :arrived and @finished <= clock
}

pub type Control = pause | resume | jump(to: Ms)
pub data Press { at: Ms, control: Control }

// The milliseconds of film that a waiting player builds up before it plays.
pub type Amount = Int where 0 <= it <= 60_000
pub data Amounts { to_start: Amount = 0, to_refill: Amount = 0 }

pub fn Amounts.are_zero(self) -> Bool { @to_start == 0 and @to_refill == 0 }

pub type Session {
  pub readonly film: Film,
  pub readonly amounts: Amounts,
  pub readonly qualities: List<Quality>,
  pub readonly pieces: List<List<Download>>,  // Each piece has the list of its downloads.
  pub readonly presses: List<Press>,
  pub readonly end: Ms,
  pub readonly start_position: Ms,  // The viewer saw all before this in an earlier sitting.
}
  where end > 0
    and qualities.size > 0
    and pieces.size == film.piece_count()
    and start_position < film.length
  claim is_filed_by_piece(@pieces) and shares_no_line(@pieces) and is_in_order(@presses)

pub fn Session.new(
  film: Film,
  amounts: Amounts,
  take qualities: List<Quality>,
  take pieces: List<List<Download>>,
  take presses: List<Press>,
  end: Ms,
  start_position: Ms,
) -> Session {
  proved require is_filed_by_piece(pieces) and shares_no_line(pieces) and is_in_order(presses)

  Session { film, amounts, qualities, pieces, presses, end, start_position }
}

pub spec fn is_in_order(presses: [Press]) -> Bool {
  every later in 0..presses.size {
    every earlier in 0..later { presses[earlier].at <= presses[later].at }
  }
}

// The viewer has paused by `clock`, and hasn't resumed since.
pub spec fn is_paused_at(presses: [Press], clock: Int) -> Bool {
  any i, press in presses {
    press.control == :pause
      and press.at <= clock
      and (every later in i + 1..presses.size {
        presses[later].control != :resume or presses[later].at > clock
      })
  }
}

// The same, after the first `pressed` presses.
pub spec fn is_left_paused(presses: [Press], pressed: Int) -> Bool {
  require 0 <= pressed <= presses.size

  any i in 0..pressed {
    presses[i].control == :pause
      and (every later in i + 1..pressed { presses[later].control != :resume })
  }
}

pub spec fn is_filed_by_piece(pieces: [List<Download>]) -> Bool {
  every piece, downloads in pieces {
    every download in downloads { download.piece == piece }
  }
}

pub spec fn shares_no_line(pieces: [List<Download>]) -> Bool {
  every piece, downloads in pieces {
    every other_piece, others in pieces {
      every i, download in downloads {
        every j, other in others {
          download.line != other.line or (piece == other_piece and i == j)
        }
      }
    }
  }
}

pub fn Session.smallest_quality(self) -> Quality {
  @qualities.min_by(quality => quality.kbps) else panic("a session has a quality")
}

pub fn Session.downloads(self) -> List<Download> {
  claim every download in result {
    download.piece < @pieces.size and @pieces[download.piece].has(download)
  }

  claim every downloads in @pieces {
    every download in downloads { result.has(download) }
  }

  claim result.sum(it => it.bytes) == @pieces.sum(downloads => downloads.sum(it => it.bytes))

  @pieces.flat_map(downloads => downloads)
}

pub spec fn has_arrived(session: Session, piece: Int, clock: Int) -> Bool {
  0 <= piece < session.pieces.size
    and (any download in session.pieces[piece] {
      download.outcome == :arrived and download.finished <= clock
    })
}

pub spec fn is_newest(copies: [Download], newest: Download, clock: Int) -> Bool {
  copies.has(newest)
    and newest.outcome == :arrived
    and newest.finished <= clock
    and (every other in copies {
      other.outcome != :arrived
        or other.finished < newest.finished
        or (other.finished == newest.finished and other.requested <= newest.requested)
        or other.finished > clock
    })
}

// The last copy of a piece to have arrived by `clock`, or the later requested of those that tie.
pub fn Session.newest_copy(self, piece: Int, clock: Ms) -> Download? {
  claim if result is some(newest) { is_newest(@pieces[piece], newest, clock) }
  claim (result is none) == not @pieces[piece].any(it => it.has_arrived_by(clock))

  var newest: Download? = none
  for download in @pieces[piece] {
    if not download.has_arrived_by(clock) { continue }
    latest = newest?.finished else 0
    if download.finished > latest
        or (download.finished == latest and download.requested >= (newest?.requested else 0)) {
      newest = download
    }
  }

  newest
}
