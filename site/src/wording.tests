import ./charts/race { race_for }
import ./rules/analysis { analyze }
import ./rules/session { Film }
import ./testing/answers {
  analyzed, expect_drawn, findings, findings_of, freezes_and_bytes, left_little, offline_or_stuck,
  went_on,
}
import ./testing/logs {
  continuing, eko_bridge, eko_heading, next_after_3_s, refilling, slow_second_piece,
  three_slow_pieces,
}
import ./testing/sessions { fetch, press, session_of }
import ./testing/tiny { Rung, Tiny, arrival }

test "a film that an outage kept from starting is said never to have started" {
  text = findings("film,F,60,4\nquality,240p,200\nstart,0\nend,9\ndownload,0,8,0,240p,0,failed")
  expect text.lines()[1]
    == "The film never started, in 9.0 s of waiting. All of that was down to the connection."
}

test "a film that never started is said to have kept the viewer waiting for the whole wait" {
  text = findings(
    "film,F,60,4\nquality,240p,200\nstart,0\nend,90\ndownload,0,8,0,240p,0,failed\njump,9,30"
  )
  expect text.lines()[1]
    == "The film never started, in 90.0 s of waiting. 9.0 s of that was down to the connection."
}

test "a player that never holds its amount to start never starts" {
  log = eko_bridge(["player,60,60", "end,5"])
  expect findings(log).lines()[1] == "The film never started, in 5.0 s of waiting."
}

test "causes that tie aren't called the main one" {
  text = findings("film,F,60,4\nquality,240p,200\nstart,0\nend,9\ndownload,0,1,0,240p,9\njump,7,30")
  expect text.lines()[1]
    == "It froze 2 times, for 4.0 s in all. No one cause accounts for most of that."
}

test "the verdict names the viewer's jumps only if some freeze is down to one" {
  paused = next_after_3_s + ["pause,3.2", "resume,3.4", "pause,6"]
  expect findings(continuing(paused, from: "40:02")).lines()[1]
    == "It froze 2 times, for 0.8 s in all. All of that was down to continuing part-way through."
  jumped = next_after_3_s + ["jump,7,50:00", "download,7,7.1,750,240p,100000", "pause,8"]
  expect findings(continuing(jumped, from: "40:02")).lines()[1]
    == "It froze 2 times, for 1.1 s in all. All of that was down to the viewer's jumps."
}

test "a verdict that gives the time spent waiting gives all of it" (tiny: Tiny) {
  session = tiny.with_all_failed().session()
  analysis = analyze(session)
  var waited = 0
  for clock in 0..session.end {
    if stretch_at(analysis.stretches, clock).screen == :stalled { waited += 1 }
  }

  expect verdict(analysis).contains("in {units.duration(waited)} of waiting")
}

test "a start that's no freeze isn't said to have no sign of failure, if a later piece failed" {
  log = eko_bridge(["download,1,2,1,240p,0,failed", "end,5", "player,60,60"])
  analysis = analyzed(log)
  expect verdict(analysis) == "The film never started, in 5.0 s of waiting."
  expect why_no_freeze(analysis)
    == "No picture was ever shown. The player was building up its reserve, and the log shows too little to call that an outage. 1 request failed."
  expect why_no_freeze(analyzed("{eko_heading}\nend,5")).contains("no sign")
}

test "a request from before the viewer's last jump isn't said never to have been made" {
  log = "film,F,60,4\nquality,240p,200\nstart,0\nend,9\ndownload,0,1,0,240p,100000\n"
    + "download,1,2,1,240p,0,failed\njump,3,1\n"
  expect findings(log).contains("Since the viewer's last jump, nothing asked for piece 1.")
  expect findings("{log}download,7,8,1,240p,100000").contains(
    "Since the viewer's last jump, nothing asked for piece 1 until it was already needed."
  )
}

test "what's said of a freeze's requests and its jump is true of the whole log" (tiny: Tiny) {
  // Every other piece comes at once, so that the film starts, and freezes are many and short.
  held = [0, 2, 4].map(piece => arrival(piece, 0, 1))
  for session in Tiny { ..tiny, downloads: held + tiny.downloads }.with_each_player() {
    expect_true_words(session)
  }
}

fn expect_true_words(session: Session) {
  analysis = analyze(session)
  for freeze in analysis.freezes {
    (said, first) = (explanation(analysis, freeze), freeze.parts[0])
    if said.starts_with("Nothing asked") {
      until = if said.contains("until it was already needed") { first.from } else { first.to }
      expect session.pieces[first.piece].all(it => it.requested >= until)
    }

    // The film is said to have gone on with a piece only if that's when the piece came.
    came = session.pieces[first.piece].filter(it => it.outcome == :arrived).map(it => it.finished)
    if said.contains("once the piece arrived") { expect came.has(freeze.to) }
    if said.contains("came after") { expect came.has(first.to) and first.to < freeze.to }
    expect said.contains("went on")
      == (stretch_at(analysis.stretches, freeze.to).screen is :playing(_)
        and not said.contains("viewer jumped"))

    // A count of failures leaves out none that the chart shows, and invents none.
    if freeze.reason is :line_failed(failures) | :silent(_, failures) {
      charted = race_for(session, freeze).runners
        .count(it => it.piece == first.piece and it.result == "failed")
      expect charted <= failures <= session.pieces[first.piece].count(it => it.outcome == :failed)
    }

    :jumped(jump) = freeze.reason else continue
    expect said.starts_with("Continuing from") == jump.is_continuing
    if jump.is_continuing {
      expect not "{headline(freeze.reason)} {advice(freeze)}".contains("jump")

      // Only a real jump that ends the freeze is spoken of.
      expect not said.contains("jump")
        or session.presses.any(it => it.at == freeze.to and it.control is :jump(_))
      continue
    }

    expect headline(freeze.reason).ends_with("ahead") == (jump.to > jump.from)
    expect headline(freeze.reason).ends_with("back") == (jump.to < jump.from)
  }
}

// Each is made up to a second after the jump, and lasts 5, 10 or 15 s.
type HalfSeconds = Int where 0 <= it <= 2

type FiveSeconds = Int where 1 <= it <= 3
data Request { delay: HalfSeconds, duration: FiveSeconds, rung: Rung }

test "a jump's wait is called long just if it's over 10 s, with its longest request" (
  requests: List<Request>,
) {
  // With the larger size, no request is slow.
  for bytes_per_kbps in [700, 2000] { expect_long_waits(requests, bytes_per_kbps) }
}

// The viewer jumps at 2 s, and leaves before anything arrives. A piece is 20 s long, so neither
// silence nor any one request makes an outage here. Only slow ones that add up do.
fn expect_long_waits(requests: [Request], bytes_per_kbps: Int) {
  downloads = requests.map(it => {
    (at, quality) = (2000 + it.delay * 500, it.rung.quality)
    fetch(1, at, at + it.duration * 5000, quality, quality.kbps * bytes_per_kbps, :canceled)
  })

  has_crawled = downloads.filter(it => it.kbps() < 200).sum(it => Int(it.duration())) > 20_000
  for wait in [5000, 10_000, 10_001, 20_000] {
    film = Film { length: 60_000, piece_length: 20_000 }
    session =
      session_of([fetch(0, 0, 1000)] + downloads, 2000 + wait, [press(2000, :jump(20_000))], film)
    analysis = analyze(session)
    expect_drawn(analysis)
    (freeze, found) = (analysis.freezes[0], findings_of(analysis))
    advised = advice(freeze)
    if has_crawled {
      expect freeze.reason is :too_slow(_) and not found.contains("long wait")
      continue
    }

    is_long = wait > 10_000
    expect freeze.reason.cause() == :jump
    expect found.contains("long wait") == is_long and advised.contains("player team") == is_long
    expect "{found} {advised}".contains("short") != is_long
      and "{found} {advised}".contains("normal") != is_long

    longest = downloads.sorted_by(it => it.requested).sorted_by(it => -it.duration()).first()
    if is_long and longest is some(request) {
      expect found.contains("in {request.quality.name}, at {units.speed(request.kbps())}.")
    } else {
      expect not found.contains("bit/s")
    }
  }
}

const held_enough = "The film went on once the player held enough."

// What the findings say of the first freeze, after its times.
fn story(log: Str) -> Text {
  freezes_and_bytes(log)[0].cut_text(" in the film. ").1 else panic("there's a freeze")
}

test "dead time is told with what it was made of" {
  unasked = "with no request for the missing piece under way"
  dead_wait = "the whole wait for piece 2, on which the line crawled or failed"
  again = "download,40,41,2,240p,100000\nend,45"
  refill = "Piece 1 came after 1.0 s, and the player waited 35.0 s more to refill, for piece 2. {held_enough}"
  expect story(refilling([slow_second_piece, "download,6,7,2,720p,200000,failed", again]))
    == "There was 33.0 s of dead time in all, {unasked}. 1 request for piece 2 failed. {offline_or_stuck} {refill}"
  expect story(refilling([slow_second_piece, "download,6,7,2,720p,0,failed", again]))
    == "There was 35.0 s of dead time in all: {dead_wait}. 1 request for piece 2 failed. {refill}"
  expect story(refilling(["download,5.5,6,1,240p,100000", "download,6,41,2,240p,100000", "end,45"]))
    == "There was 35.5 s of dead time in all: {dead_wait}, and 0.5 s more {unasked}. {offline_or_stuck} {refill}"
}

test "a first part's silence isn't called all that there was" {
  expect story(refilling([
    "download,10,11,1,240p,100000", "download,12,22,2,720p,1000000", "end,23",
  ]))
    .starts_with(
      "There was 5.0 s of silence before piece 1 came, with no request for it under way."
    )
}

test "a refill that the viewer cuts short isn't said to have ended" {
  refill = "the player waited 1.0 s more to refill, for piece 2."
  expect story(refilling(three_slow_pieces + ["pause,7"]))
    .ends_with("{refill} The viewer paused while waiting.")
  expect story(refilling(three_slow_pieces + ["jump,7,0:05"]))
    .ends_with("{refill} The viewer jumped while waiting.")
  expect story(refilling([slow_second_piece, "download,6,11,2,720p,1000000", "end,7"]))
    .ends_with("{refill} The viewer left with the picture still frozen.")
}

test "a freeze of one part, after a pause, is told of its own missing piece" {
  expect freezes_and_bytes(refilling(three_slow_pieces + ["pause,7", "resume,9"]))[1]
    == "2. Quality too high: 2.0 s from 00:00:09, at 0:04 in the film. The player asked for piece 2 in 720p, and the line carried 1.6 Mbit/s. At that speed, 480p would have arrived with 1.0 s to spare. {went_on}"
}

test "a long wait names a later part's request, if that ran longest" {
  log = refilling([
    "jump,2,10:02", "download,2,3,150,240p,100000", "download,3,15,151,720p,1000000", "end,18",
  ])
  expect freezes_and_bytes(log)[0]
    == "1. Jump: 13.0 s from 00:00:02, at 10:02 in the film. The jump from 0:01 to 10:02 left nothing in reserve. This was a long wait. The longest-running request for piece 151 was in 720p, at 666 kbit/s. Piece 150 came after 1.0 s, and the player waited 12.0 s more to refill, for piece 151. {held_enough}"
}

test "a long wait after continuing is still called one" {
  log = continuing(
    ["player,0,8", "download,1,4,601,240p,100000", "download,4,15,602,720p,1000000", "end,16"],
    from: "40:02",
  )
  analysis = analyzed(log)
  expect explanation(analysis, analysis.freezes[0])
    .starts_with("{left_little} This was a long wait.")
  expect advice(analysis.freezes[0]) == "Pass this long wait to the player team."
}
