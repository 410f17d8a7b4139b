// Reads a session's log. README.md describes the rows, which may come in any order.
import ../rules/session {
  Amounts, Control, Download, Film, Ms, Outcome, Press, Quality, Session, is_filed_by_piece,
  shares_no_line,
}
import ../units
import ./rows { Problem, Row, split_rows }

// A three-hour film in pieces of two seconds takes about a fifth of this.
pub const largest_log = 1_500_000
const shortest_piece = 500
const most_qualities = 20

// `start` is the time of day at which the viewer pressed Play, in milliseconds.
pub data SessionLog { title: Text, note: Text, start: Int, session: Session }

pub data Unreadable { problems: List<Problem> }

// What the other rows are read against.
data Heading {
  title: Text,
  film: Film,
  amounts: Amounts,
  qualities: List<Quality>,
  start: Int,
  start_position: Ms,
  end: Ms,
}

pub fn read_log(text: Str) -> SessionLog fails Unreadable {
  if text.size > largest_log {
    message = "A log can be up to {units.size(largest_log)}."
    fail Unreadable { problems: [Problem { line: none, message }] }
  }

  rows = split_rows(text)
  heading = read_heading(rows) catch problem { fail Unreadable { problems: [problem] } }

  var pieces = List.filled(heading.film.piece_count(), List<Download>())
  var presses = List<Press>(), notes = List<Text>(), problems = List<Problem>()
  for i, row in rows {
    invariant is_filed_by_piece(pieces) and shares_no_line(pieces)
    invariant every downloads in pieces {
      every download in downloads { i > 0 and download.line <= rows[i - 1].line }
    }

    {
      match row.kind {
        "film" | "quality" | "player" | "start" | "end" => {}
        "note" => notes.extend(row.cells)
        "pause" | "resume" | "jump" => presses.push(read_press(row, heading))
        "download" => {
          download = read_download(row, heading)
          pieces[download.piece].push(download)
        }
        else => fail row.problem(
          "A row begins with film, note, quality, player, start, download, pause, resume, jump or end, and not “{row.kind}”."
        )
      }
    } catch problem {
      problems.push(problem)
    }
  }

  if not problems.is_empty() { fail Unreadable { problems } }
  presses.sort_by(press => press.at)
  session = Session(
    heading.film,
    heading.amounts,
    heading.qualities,
    in_order(pieces),
    presses,
    heading.end,
    heading.start_position,
  )
  SessionLog { title: heading.title, note: notes.join(" "), start: heading.start, session }
}

// The rules settle a tie by a download's place in its list, so the rows' order mustn't decide that.
fn in_order(pieces: [List<Download>]) -> List<List<Download>> {
  proved require is_filed_by_piece(pieces) and shares_no_line(pieces)
  claim result.size == pieces.size and is_filed_by_piece(result) and shares_no_line(result)
  claim every piece, downloads in pieces { is_permutation(result[piece], downloads) }

  pieces.map(downloads => {
    downloads.sorted_by(
      it => (it.requested, it.finished, it.bytes, it.quality.name[..], Int(it.outcome))
    )
  })
}

fn read_heading(rows: [Row]) -> Heading {
  film_row = only_row(rows, "film", "title, length, seconds in a piece")
  film = read_film(film_row)
  qualities = read_qualities(rows)
  amounts = read_amounts(rows)
  (start, start_position) = read_start(rows, film)
  end_row = only_row(rows, "end", "time")
  end = end_row.clock(0, start)
  if end == 0 {
    fail end_row.problem("The session must end after it starts.")
  }

  Heading { title: film_row.cells[0], film, amounts, qualities, start, start_position, end }
}

fn only_row(rows: [Row], kind: Str, form: Str) -> Row {
  found = rows.filter(row => row.kind == kind)
  row = found.first()
    else fail Problem { line: none, message: "The log needs a row like: {kind}, {form}" }
  if found.get(1) is some(second) {
    fail second.problem("A log has one session, so it has just one “{kind}” row.")
  }

  row.expect_cells(form)
  row
}

fn read_film(row: Row) -> Film {
  length = row.length(1, "film's length")
  piece_length = row.length(2, "length of a piece")
  if length == 0 { fail row.problem("The film's length can't be zero.") }
  if piece_length < shortest_piece {
    fail row.problem("A piece must be at least half a second long.")
  }

  // What's dropped from this length would add up, piece by piece.
  if not row.is_exact(2) {
    fail row.problem("The length of a piece must be to the millisecond, and not “{row.cells[2]}”.")
  }

  Film { length, piece_length }
}

// Gives the time of day, and the position in the film.
fn read_start(rows: [Row], film: Film) -> (Int, Ms) {
  has_position = rows.any(row => row.kind == "start" and row.cells.size > 1)
  row = only_row(rows, "start", if has_position { "time, position in the film" } else { "time" })
  time = row.time_of_day(0)
  position: Ms = if has_position { row.length(1, "position") } else { 0 }
  if position >= film.length {
    fail row.problem(
      "The position must be before the film's end, at {units.film_time(film.length)}."
    )
  }

  (time, position)
}

fn read_amounts(rows: [Row]) -> Amounts {
  if not rows.any(row => row.kind == "player") { return Amounts {} }
  row = only_row(rows, "player", "seconds to start, seconds to refill")
  Amounts {
    to_start: row.amount(0, "seconds to start"),
    to_refill: row.amount(1, "seconds to refill"),
  }
}

// The result is in order, from the smallest.
fn read_qualities(rows: [Row]) -> List<Quality> {
  var qualities = List<Quality>()
  for row in rows.filter(it => it.kind == "quality") {
    row.expect_cells("name, kbit/s")
    quality = Quality { name: row.cells[0], kbps: row.number(1, "bit rate", 1, 1_000_000) }
    if quality.name.is_empty() { fail row.problem("This quality has no name.") }
    if qualities.any(it => it.name == quality.name) {
      fail row.problem("There's already a quality called “{quality.name}”.")
    }

    if qualities.size == most_qualities {
      fail row.problem("A log can have up to {most_qualities} qualities.")
    }

    qualities.push(quality)
  }

  if qualities.is_empty() {
    fail Problem { line: none, message: "The log needs a row like: quality, name, kbit/s" }
  }

  qualities.sorted_by(quality => quality.kbps)
}

fn read_download(row: Row, heading: Heading) -> Download {
  claim if succeeds { result.line == row.line }

  row.expect_cells("requested, finished, piece, quality, bytes, outcome?")
  requested = clock_in_session(row, heading)
  finished = row.clock(1, heading.start)
  if finished < requested {
    fail row.problem("This download finishes before it's requested.")
  }

  piece = row.number(2, "piece", 0, heading.film.piece_count() - 1)
  quality = heading.qualities.first_where(it => it.name == row.cells[3])
    else fail row.problem("No “quality” row has the name “{row.cells[3]}”.")
  bytes = row.number(4, "size in bytes", 0, 1_000_000_000)
  word = row.cells.get(5) else "arrived"
  outcome = Outcome.from_name(word.lower_ascii().replace("cancelled", "canceled"))
    else fail row.problem("The outcome must be arrived, failed or canceled, and not “{word}”.")

  // A request that failed or was canceled was under way for at least a millisecond.
  end = Ms.of(if outcome == :arrived { finished } else { max(finished, requested + 1) })
    else fail row.problem("This is 12 hours after the start.")
  Download { line: row.line, piece, quality, requested, finished: end, bytes, outcome }
}

fn read_press(row: Row, heading: Heading) -> Press {
  row.expect_cells(if row.kind == "jump" { "time, position in the film" } else { "time" })
  control: Control = match row.kind {
    "pause" => :pause
    "resume" => :resume
    else => :jump(row.length(1, "position"))
  }

  if control is :jump(to) and to > heading.film.length {
    fail row.problem(
      "The film ends at {units.film_time(heading.film.length)}, before this position."
    )
  }

  Press { at: clock_in_session(row, heading), control }
}

fn clock_in_session(row: Row, heading: Heading) -> Ms {
  clock = row.clock(0, heading.start)
  if clock > heading.end {
    fail row.problem("{row.cells[0]} is after the session's end.")
  }

  clock
}
