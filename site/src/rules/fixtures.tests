// Small sessions for the tests of the rules. The film is 38 s long, in pieces of 4 s.
import ./session {
  Amounts, ByteCount, Control, Download, Film, Ms, Outcome, Press, Quality, Session,
}

pub const low = Quality { name: "240p", kbps: 200 }
pub const medium = Quality { name: "480p", kbps: 800 }
pub const high = Quality { name: "720p", kbps: 2000 }

pub fn fetch(
  piece: Size,
  requested: Ms,
  finished: Ms,
  quality: Quality = low,
  bytes: ByteCount? = none,
  outcome: Outcome = :arrived,
) -> Download {
  Download {
    line: 0,
    piece,
    quality,
    requested,
    finished,
    bytes: bytes else (quality.kbps * 500),
    outcome,
  }
}

pub fn press(at: Ms, control: Control) -> Press { Press { at, control } }

pub fn session_of(
  downloads: [Download],
  end: Ms,
  presses: List<Press> = [],
  film: Film = Film { length: 38_000, piece_length: 4000 },
  amounts: Amounts = Amounts {},
  start_position: Ms = 0,
) -> Session {
  var pieces = List.filled(film.piece_count(), List<Download>())
  for line, download in downloads { pieces[download.piece].push(Download { ..download, line }) }
  Session(
    film,
    amounts,
    [low, medium, high],
    pieces,
    presses.sorted_by(it => it.at),
    end,
    start_position,
  )
}

// Generated sessions last up to 60 ms, so that a model can step through each millisecond, and so
// that events often coincide.
pub type Tick = Int where 0 <= it <= 60
pub type TinyPiece = Int where 0 <= it <= 4
pub type TinyBytes = Int where 0 <= it <= 3000
pub type Rung = Int where 0 <= it <= 2
pub type TinyControl = pause | resume | jump(Tick)

pub data TinyDownload {
  piece: TinyPiece,
  at: Tick,
  lasts: Tick,
  rung: Rung,
  bytes: TinyBytes,
  outcome: Outcome?,
}

pub data Tiny {
  downloads: List<TinyDownload>,
  presses: List<(Tick, TinyControl)>,
  spare: Tick,
  to_start: Tick,
  to_refill: Tick,
  start_position: Tick,
}

pub fn Tiny.session(self, amounts: Amounts = Amounts {}, start_position: Ms = 0) -> Session {
  downloads = @downloads.map(it => {
    quality = [low, medium, high][it.rung]
    requested = it.at / 2

    // One with no outcome arrives, and may take no time.
    finished = requested + it.lasts / 3 + (if it.outcome is none { 0 } else { 1 })
    fetch(it.piece, requested, finished, quality, it.bytes, it.outcome else :arrived)
  })

  presses = @presses.map(((at, control)) => {
    press(at, match control {
      :pause => :pause
      :resume => :resume
      :jump(to) => :jump(to % 20)
    })
  })

  session_of(
    downloads,
    60 - @spare / 2,
    presses,
    Film { length: 18, piece_length: 4 },
    amounts,
    start_position,
  )
}

// The session with a player that goes on at once, and with one that waits for up to five pieces.
// Each plays from the film's beginning, and continues part-way through.
pub fn Tiny.with_each_player(self) -> List<Session> {
  amounts = Amounts { to_start: (@to_start + 5) % 20, to_refill: (@to_refill + 9) % 20 }
  position = @start_position % 17 + 1
  [@session(), @session(amounts), @session(Amounts {}, position), @session(amounts, position)]
}

// Chance alone seldom gives a jump after which the player fetches its piece and then goes on from a
// later one. Each of these is such a jump, which may be tapped again.
pub data Rewind {
  at: Tick,
  to: Rung,
  lasts: Rung,
  goes_on: Rung,
  delay: Rung,
  again: Rung?,
  is_quick: Bool,
}

pub data Rewinds { held: List<TinyPiece>, first: Rewind, others: List<Rewind> }

// The session as it is, and the same with pieces that come at once and with the rewinds.
pub fn Tiny.sessions(self, rewinds: Rewinds) -> List<Session> {
  var more = self
  for piece in rewinds.held { more.add_download(piece, 0, 0, false) }
  for rewind in [rewinds.first] + rewinds.others {
    at = 2 + rewind.at / 3
    more.presses.push((at, :jump(rewind.to * 3)))
    if rewind.again is some(delay) { more.presses.push((at + delay, :jump(rewind.to * 3))) }
    more.add_download(rewind.to * 3 / 4, at, rewind.lasts, rewind.is_quick)
    more.add_download(4 - rewind.goes_on, at + 2 - rewind.delay, 0, rewind.is_quick)
  }

  @with_each_player() + more.with_each_player()
}

fn Tiny.add_download(
  edit self,
  piece: TinyPiece,
  requested: Tick,
  extra_time: Rung,
  is_quick: Bool,
) {
  (at, lasts) = (requested * 2, extra_time * 3)
  outcome: Outcome? = if is_quick { none } else { :arrived }
  @downloads.push(TinyDownload { piece, at, lasts, rung: 0, bytes: 100, outcome })
}
