// Small sessions for the tests of the rules. The film is 38 s long, in pieces of 4 s.
import ../rules/session {
  Amounts, ByteCount, Control, Download, Film, Ms, Outcome, Press, Quality, Session,
}

pub const low = Quality { name: "240p", kbps: 200 }
pub const medium = Quality { name: "480p", kbps: 800 }
pub const high = Quality { name: "720p", kbps: 2000 }

pub fn fetch(
  piece: Size,
  requested: Ms,
  finished: Ms,
  quality: Quality = low,
  bytes: ByteCount? = none,
  outcome: Outcome = :arrived,
) -> Download {
  Download {
    line: 0,
    piece,
    quality,
    requested,
    finished,
    bytes: bytes else (quality.kbps * 500),
    outcome,
  }
}

pub fn press(at: Ms, control: Control) -> Press { Press { at, control } }

pub fn session_of(
  downloads: [Download],
  end: Ms,
  presses: List<Press> = [],
  film: Film = Film { length: 38_000, piece_length: 4000 },
  amounts: Amounts = Amounts {},
  start_position: Ms = 0,
) -> Session {
  var pieces = List.filled(film.piece_count(), List<Download>())
  for line, download in downloads { pieces[download.piece].push(Download { ..download, line }) }
  Session(
    film,
    amounts,
    [low, medium, high],
    pieces,
    presses.sorted_by(it => it.at),
    end,
    start_position,
  )
}
