import ../rules/freeze { Cause }
import ../rules/ledger { Ledger }
import ../testing/answers { analyzed, findings }
import ../testing/logs { continuing, eko_bridge, eko_heading, next_in_time }

const heading = """
  film, Danfo, 0:38, 4
  quality, 720p, 2000
  quality, 240p, 200
  start, 23:59:58
  end, 00:00:30

  """

fn complaints(text: Str) -> List<Text> {
  _ = read_log(text) catch unreadable {
    return unreadable.problems.map(it => "{it.line else 0}: {it.message}")
  }

  []
}

test "rows are read in any order, and across midnight" {
  log = read_log(
    "jump,00:00:05,0:12.5\npause,23:59:59\ndownload,23:59:58.5,00:00:01,9,720p,5000,Cancelled\n{heading}"
  )
  expect (log.title, log.start, log.session.end) == ("Danfo", 86_398_000, 32_000)
  expect log.session.qualities.map(it => it.name) == ["240p", "720p"]
  expect log.session.presses
    == [Press { at: 1000, control: :pause }, Press { at: 7000, control: :jump(12_500) }]
  expect log.session.pieces[9] == [
    Download {
      line: 3,
      piece: 9,
      quality: Quality { name: "720p", kbps: 2000 },
      requested: 500,
      finished: 3000,
      bytes: 5000,
      outcome: :canceled,
    },
  ]
}

test "a spreadsheet's marks, tabs, quotes and empty cells are accepted" {
  text = "\u{feff}Film,\"Eko, Again\",38,4,,\r\n,,,\r\n# a \"comment\r\nquality\t240p\t200\r\nstart,0\r\nend,9\r\n"
  log = read_log("{text}note,She said \"wahala\", twice")
  expect (log.title, log.note) == ("Eko, Again", "She said \"wahala\", twice")
}

test "a note keeps the customer's words" {
  expect read_log("{heading}note,It ate ₦1,500 of data").note == "It ate ₦1,500 of data"
  expect read_log("{heading}note,It froze\ttwice").note == "It froze\ttwice"
}

test "a row after a bare carriage return isn't swallowed by a note or a comment" {
  for before in ["note,Ticket 7", "# Ticket 7"] {
    expect read_log("{heading}{before}\rdownload,0:00:01,0:00:02,0,240p,9").session.pieces[0].size
      == 1
  }
}

test "a download that takes no time has a millisecond's speed, and lasts one unless it arrived" {
  for (outcome, finished) in [("arrived", 3000), ("failed", 3001), ("canceled", 3001)] {
    download =
      read_log("{heading}download,0:00:01,0:00:01,0,240p,50,{outcome}").session.pieces[0][0]
    expect download.requested == 3000 and download.finished == finished and download.kbps() == 400
  }
}

test "every faulty row is reported, with its line" {
  rows = [
    "download,0:00:02,0:00:01,0,240p,1", "download,0:00:01,0:00:02,10,240p,1",
    "download,0:00:01,0:00:02,0,4K,1", "download,0:00:01,0:00:02,0,240p,-1",
    "download,0:00:01,0:00:02,0,240p,1,lost", "pause", "pause,23:59:57", "resume,0:00:31",
    "jump,0:00:01,0:39", "pause,noon",
  ]
  expect complaints(heading + rows.join("\n")) == [
    "6: This download finishes before it's requested.",
    "7: The piece must be a whole number from 0 to 9, and not “10”.",
    "8: No “quality” row has the name “4K”.",
    "9: The size in bytes must be a whole number from 0 to 1,000,000,000, and not “-1”.",
    "10: The outcome must be arrived, failed or canceled, and not “lost”.",
    "11: Write this row as: pause, time",
    "12: 23:59:57 is before the start, or more than 12 hours after it.",
    "13: 0:00:31 is after the session's end.",
    "14: The film ends at 0:38, before this position.",
    "15: “noon” isn't a time of day, such as 20:41:07.250.",
  ]
}

test "a heading that's missing, doubled or impossible is reported" {
  expect complaints("") == ["0: The log needs a row like: film, title, length, seconds in a piece"]
  expect complaints("{heading}start,0")
    == ["6: A log has one session, so it has just one “start” row."]
  expect complaints("{heading}quality,240p,1") == ["6: There's already a quality called “240p”."]
  expect complaints(heading.replace("0:38", "0")) == ["1: The film's length can't be zero."]
  expect complaints(heading.replace(", 4", ", 0"))
    == ["1: A piece must be at least half a second long."]
  expect complaints(heading.replace("00:00:30", "23:59:58"))
    == ["5: The session must end after it starts."]
}

// The viewer sees the last three seconds of the film.
fn in_pieces_of(length: Str) -> Text {
  "quality,240p,200\nfilm,Eko Bridge,1:38:00,{length}\nstart,0,1:37:57\ndownload,0,1,1409,240p,100000\nend,60"
}

test "a piece length that's finer than a millisecond is refused, with its line" {
  for cell in ["4.170833", "0:04.1708"] {
    expect complaints(in_pieces_of(cell))
      == ["2: The length of a piece must be to the millisecond, and not “{cell}”."]
  }

  for cell in ["4.171", "4.171000", "0:04.171"] {
    analysis = analyzed(in_pieces_of(cell))
    expect analysis.wait_to_start() == 1000 and analysis.freezes.is_empty()
  }
}

type PieceMs = Int where 500 <= it < 60_000
type Digits = Int where 0 <= it <= 999

test "a film is cut just where its row says, or else the row is refused" (
  ms: PieceMs,
  finer: Digits,
  has_minutes: Bool,
) {
  for microseconds in [ms * 1000, ms * 1000 + finer] {
    seconds = "{(microseconds / 1_000_000).zero_pad(2)}.{(microseconds % 1_000_000).zero_pad(6)}"
    cell = if has_minutes { "0:{seconds}" } else { seconds }
    film = read_log(
      "quality,240p,200\nfilm,F,1:38:00,{cell}\nstart,0\nend,9"
    ).session.film catch unreadable {
      expect microseconds % 1000 != 0 and unreadable.problems.map(it => it.line else 0) == [2]
      continue
    }

    last = (5_880_000_000 - 1) / microseconds
    expect film.piece_count() == last + 1 and Int(film.start_of(last)) * 1000 == last * microseconds
  }
}

test "other times and lengths lose their finer digits" {
  session = read_log(
    "film,F,38.0009,4\nquality,240p,200\nstart,0.0009,1.0009\njump,2.0009,3.0009\nend,9.0009"
  ).session
  expect session.film.length == 38_000 and session.start_position == 1000 and session.end == 9000
  expect session.presses == [Press { at: 2000, control: :jump(3000) }]
}

test "the player's amounts are read to the millisecond, and are 0 without their row" {
  for (row, to_start, to_refill) in [
    ("", 0, 0), ("player,2.5,4.001", 2500, 4001), ("player,60,60", 60_000, 60_000),
    ("Player\t0\t0.0010", 0, 1),
  ] {
    amounts = read_log("{heading}{row}").session.amounts
    expect amounts.to_start == to_start and amounts.to_refill == to_refill
  }
}

test "any other player row is refused, with its line" {
  range = "must be from 0 to 60, to the millisecond, and not"
  for cell in ["60.001", "60.0001", "-1", "2.5001", "0:05", "5s", "1e1", "."] {
    expect complaints("{heading}player,{cell},5") == ["6: The seconds to start {range} “{cell}”."]
    expect complaints("{heading}player,5,{cell}") == ["6: The seconds to refill {range} “{cell}”."]
  }

  for row in ["player", "player,5", "player,1,2,3"] {
    expect complaints("{heading}{row}")
      == ["6: Write this row as: player, seconds to start, seconds to refill"]
  }

  expect complaints("{heading}player,2.5,5\nplayer,2.5,5")
    == ["7: A log has one session, so it has just one “player” row."]
}

fn starting_at(cells: Str) -> Text { heading.replace("23:59:58", "23:59:58{cells}") }

test "the start's position is written like a jump's, and is 0 without one" {
  for (cells, position) in [
    ("", 0), (",", 0), (",0", 0), (",0:12.5", 12_500), (",0:00:30", 30_000), (",37.999", 37_999),
  ] {
    log = read_log(starting_at(cells))
    expect log.start == 86_398_000 and log.session.start_position == position
  }
}

test "the position can have hours, or be just seconds" {
  for from in ["0:40:00", "2400"] {
    expect findings(continuing(next_in_time, from: from)) == findings(continuing(next_in_time))
  }
}

test "any other position is refused, with its line" {
  for cell in ["0:38", "0:39"] {
    expect complaints(starting_at(",{cell}"))
      == ["4: The position must be before the film's end, at 0:38."]
  }

  for cell in ["-1", "soon"] {
    expect complaints(starting_at(",{cell}"))
      == ["4: The position must be like 1:38:05 or 4.5, up to 12 hours, and not “{cell}”."]
  }

  expect complaints(starting_at(",0:12,1"))
    == ["4: Write this row as: start, time, position in the film"]
}

test "a faulty start that has no position isn't asked for one" {
  expect complaints(heading.replace(" 23:59:58", "")) == ["4: Write this row as: start, time"]
  expect complaints(heading.replace("start", "#")) == ["0: The log needs a row like: start, time"]
}

type Ending = Int where 0 <= it <= 2
type Glyph = Int where 0 <= it <= 5

test "however a log's lines end and whatever its note says, it's read as it was written" (
  endings: [Ending; 8],
  glyphs: List<Glyph>,
) {
  note = "a{glyphs.map(it => [",", " ", "\t", "#", "1", "₦"][it]).join("")}z"
  rows: List<Text> = [
    "film,Danfo,0:38,4", "quality,240p,200", "# start,5", "start,0", "note,{note}",
    "download,0,1,0,240p,9", "pause,2", "end,9",
  ]
  var text = ""
  for i, row in rows { text.add(row + ["\n", "\r\n", "\r"][endings[i]]) }
  log = read_log(text)
  expect log.note == note
  expect log.session.downloads().map(it => (it.line, it.bytes)) == [(6, 9)]
  expect log.session.presses == [Press { at: 2000, control: :pause }]
}

test "no text makes the reader panic" (kind: Str, cells: List<Text>) {
  for start in [kind, "download", "jump", "quality", "player"] {
    _ = complaints("{heading}{start},{cells.join(",")}")
  }

  _ = complaints(starting_at(",{cells.join(",")}"))
}

fn causes_and_bytes(rows: [Text]) -> (List<Cause>, Ledger) {
  heading_rows =
    "film,Danfo,0:38,4\nquality,240p,200\nquality,480p,800\nquality,720p,2000\nstart,0\nend,10"
  analysis = analyzed("{heading_rows}\n{rows.join("\n")}")
  (analysis.freezes.map(freeze => freeze.reason.cause()), analysis.ledger)
}

test "the order of the rows doesn't choose between two requests that blame different causes" {
  // Either request for piece 6 would have brought 240p in time. The line kept up with the second.
  rows: List<Text> = [
    "download,0,1,0,240p,100000", "jump,2,22", "download,2,3,5,240p,100000",
    "download,3,3.8,6,720p,120000,canceled", "download,3.8,7,6,480p,400000",
  ]
  expect causes_and_bytes(rows).0 == [:jump, :quality]
  expect causes_and_bytes(rows.reversed()) == causes_and_bytes(rows)
}

test "the order of the rows doesn't choose between two copies that arrived together" {
  rows: List<Text> = ["download,0,1,0,720p,1000000", "download,0.5,1,0,240p,100000"]
  expect causes_and_bytes(rows).1 == Ledger { watched: 100_000, replaced: 1_000_000 }
  expect causes_and_bytes(rows.reversed()) == causes_and_bytes(rows)
}

test "of two copies with the same times, the larger is played, whichever row comes first" {
  (small, large) = ("download,0,1,0,240p,100000", "download,0,1,0,720p,1000000")
  for rows in ["{small}\n{large}", "{large}\n{small}"] {
    analysis = analyzed("{eko_heading}\n{rows}\nend,3")
    expect analysis.stretches[1].screen is :playing(download) and download.quality.name == "720p"
    expect analysis.ledger == Ledger { watched: 500_000, replaced: 100_000, waiting: 500_000 }
  }
}

test "a log can have up to 20 qualities, and each needs a name" {
  more = List.filled_by(17, i => "quality,q{i + 1},{i + 1}").join("\n")
  expect read_log(eko_bridge(["end,5", more])).session.qualities.size == 20
  expect complaints(eko_bridge(["end,5", more, "quality,q18,18"]))
    == ["25: A log can have up to 20 qualities."]
  expect complaints(eko_bridge(["end,5", "quality,,300"])) == ["8: This quality has no name."]
}
