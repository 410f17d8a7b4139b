import ../testing/answers { freezes_and_bytes, verdicts, went_on }
import ../testing/logs { dead_run, eko_bridge, eko_heading, gave_up }
import ../testing/sessions { fetch, high, press, session_of }
import ./find_freezes { find_freezes }
import ./freeze { Cause }
import ./playback { replay }
import ./session { Amounts }

test "the line has only failed if it was slower than the smallest quality needs" {
  cut_off = fetch(1, 1000, 2000, high, bytes: 600_000, outcome: :failed)
  expect verdicts([cut_off, fetch(1, 2000, 3000, bytes: 25_000, outcome: :failed)], 6000)
    == ["5000-6000 480p by 1667"]
  expect verdicts([cut_off, fetch(1, 2000, 3000, bytes: 24_999, outcome: :failed)], 6000)
    == ["5000-6000 line failed 2"]
}

test "a failure that a jump leaves behind still rules out a request that was under way" {
  downloads = [fetch(1, 1000, 11_000, high), fetch(1, 1000, 2000, bytes: 0, outcome: :failed)]
  expect verdicts(downloads, 12_000, [press(3000, :jump(1000))]) == ["6000-11000 line failed 1"]
}

test "of the failures that a jump leaves behind, only the slow ones are counted" {
  downloads = [
    fetch(1, 1000, 11_000, high),
    fetch(1, 1000, 2000, bytes: 0, outcome: :failed),
    fetch(1, 1000, 2000, high, bytes: 600_000, outcome: :failed),
    fetch(1, 10_000, 10_500, bytes: 50_000, outcome: :failed),
  ]
  expect verdicts(downloads, 12_000, [press(3000, :jump(1000))]) == ["6000-11000 line failed 2"]
}

test "a failure on an earlier or a later visit to the piece has no part in a freeze" {
  earlier = [fetch(5, 1000, 2000, bytes: 0, outcome: :failed), fetch(5, 3000, 4000)]
  expect verdicts(earlier, 5000, [press(3000, :jump(20_000))]) == ["3000-4000 jump to 20000"]
  later = [fetch(1, 1000, 11_000, high), fetch(1, 11_000, 12_000, bytes: 0, outcome: :failed)]
  expect verdicts(later, 12_000) == ["5000-11000 480p by 5000"]
}

test "a crawl that was made once the freeze was over has no part in it" {
  later = fetch(1, 11_000, 20_000, bytes: 0, outcome: :canceled)
  expect verdicts([fetch(1, 1000, 11_000, high), later], 12_000) == ["5000-11000 480p by 5000"]
}

test "a request has only crawled if it lasted longer than a piece" {
  rows = [gave_up, "download,6.1,7,1,240p,100000", "end,10"]
  expect freezes_and_bytes(eko_bridge(rows + ["download,2,6,1,240p,0,canceled"]))[0]
    .starts_with("1. Quality too high: 2.0 s from 00:00:05")
  expect freezes_and_bytes(eko_bridge(rows + ["download,2,6.1,1,240p,0,canceled"]))[0]
    .starts_with("1. Outage: 2.0 s from 00:00:05")
}

test "slow canceled requests have only crawled if together they lasted longer than a piece" {
  rows = [gave_up, "download,2,4,1,240p,0,canceled", "download,6.1,7,1,240p,100000", "end,10"]
  expect freezes_and_bytes(eko_bridge(rows + ["download,4,6,1,240p,0,canceled"]))[0]
    .starts_with("1. Quality too high: 2.0 s from 00:00:05")
  expect freezes_and_bytes(eko_bridge(rows + ["download,4,6.1,1,240p,0,canceled"]))[0]
    .starts_with("1. Outage: 2.0 s from 00:00:05")
}

test "two canceled requests add up to a crawl even if they ran side by side" {
  hung = "download,2,4.1,1,240p,0,canceled"
  rows = [gave_up, hung, "download,6.1,7,1,240p,100000", "end,10"]
  expect freezes_and_bytes(eko_bridge(rows))[0]
    .starts_with("1. Quality too high: 2.0 s from 00:00:05")
  expect freezes_and_bytes(eko_bridge(rows + [hung]))[0]
    == "1. Outage: 2.0 s from 00:00:05, at 0:04 in the film. The line carried piece 1 at 0 kbit/s, and even 240p needs 200 kbit/s. {went_on}"
}

test "requests add up to a crawl only if they're slow, canceled and count for the part" {
  ambitious = [fetch(1, 1000, 11_000, high), fetch(1, 3000, 6000, bytes: 0, outcome: :canceled)]
  expect verdicts(ambitious + [fetch(1, 6000, 9000, bytes: 74_999, outcome: :canceled)], 12_000)
    == ["5000-11000 0 kbps"]
  for other in [
    fetch(1, 6000, 9000, bytes: 75_000, outcome: :canceled),
    fetch(1, 9000, 12_000, bytes: 0),
    fetch(1, 11_000, 14_000, bytes: 0, outcome: :canceled),
    fetch(2, 6000, 9000, bytes: 0, outcome: :canceled),
  ] {
    expect verdicts(ambitious + [other], 12_000) == ["5000-11000 480p by 5000"]
  }

  // The first of these was over by the jump.
  canceled = [0, 3000].map(at => fetch(5, at, at + 3000, bytes: 0, outcome: :canceled))
  expect verdicts(canceled + [fetch(5, 6000, 7000)], 8000, [press(3000, :jump(20_000))])
    == ["3000-7000 jump to 20000"]
}

test "two minutes of canceled requests that bring nothing are an outage, wherever they come" {
  dead = "at 0 kbit/s, and even 240p needs 200 kbit/s. {went_on}"
  for (log, freeze) in [
    (
      eko_bridge([gave_up, dead_run(2, 1), "end,126"]),
      "1 min 58 s from 00:00:05, at 0:04 in the film. The line carried piece 1",
    ),
    (
      eko_bridge(["jump,2,10:00", dead_run(2, 150), "end,126"]),
      "2 min 1 s from 00:00:02, at 10:00 in the film. The line carried piece 150",
    ),
    (
      "{eko_heading}\n{dead_run(0, 0)}\nend,124",
      "2 min 1 s from 00:00:00, at 0:00 in the film. The line carried piece 0",
    ),
  ] {
    expect freezes_and_bytes(log).size == 2
      and freezes_and_bytes(log)[0] == "1. Outage: {freeze} {dead}"
  }
}

type Patience = Int where 200 <= it <= 6000

// From 2 s to 32 s nothing comes, and the player gives up after each of these times in turn.
fn dead_line(piece: Size, patience: [Patience]) -> List<Download> {
  var requests = List<Download>(), clock = 2000
  while clock < 32_000 {
    until = min(clock + patience[requests.size % patience.size], 32_000)
    requests.push(fetch(piece, clock, until, bytes: 0, outcome: :canceled))
    clock = until
  }

  requests + [fetch(piece, 32_000, 33_000)]
}

test "a dead line is an outage, however soon the player gives up on each request" (
  patience: [Patience; 4],
) {
  (first, greedy) = (fetch(0, 0, 1000), fetch(1, 1000, 2000, high, 600_000, :canceled))
  amounts = Amounts { to_start: 6000, to_refill: 5000 }
  for session in [
    session_of([first, greedy] + dead_line(1, patience), 34_000),
    session_of([first] + dead_line(5, patience), 34_000, [press(2000, :jump(20_000))]),
    session_of(dead_line(0, patience), 34_000),
    session_of(dead_line(5, patience), 34_000, start_position: 20_000),

    // In these two, the line dies on a later part's piece.
    session_of([first] + dead_line(1, patience), 34_000, amounts: amounts),
    session_of(
      [first, fetch(1, 1000, 6000, high)] + dead_line(2, patience),
      34_000,
      amounts: Amounts { ..amounts, to_start: 0 },
    ),
  ] {
    expect find_freezes(session, replay(session)).map(it => (Int(it.to), it.reason.cause()))
      == [(33_000, Cause.outage)]
  }
}
