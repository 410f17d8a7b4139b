import ../testing/model { arrivals, step_through }
import ../testing/sessions { fetch, high, press, session_of }
import ../testing/tiny { Rewinds, Tiny }
import ./drops { find_drops }
import ./playback { replay }

fn final_ledger(session: Session) -> Ledger {
  ledger_at(session, find_drops(session), replay(session), session.end)
}

test "a piece that the viewer leaves partway is partly watched and partly waiting" {
  session = session_of([fetch(0, 0, 1000), fetch(1, 1000, 1500)], 2000)
  expect final_ledger(session) == Ledger { watched: 25_000, waiting: 175_000 }
}

test "a jump discards what it passes, even part of a piece" {
  downloads = [fetch(0, 0, 1000), fetch(1, 1000, 1200), fetch(2, 1200, 1400)]
  session = session_of(downloads, 3000, [press(2000, :jump(10_000))])
  expect final_ledger(session) == Ledger { watched: 50_000, skipped: 225_000, waiting: 25_000 }
}

test "bytes that are watched twice count once" {
  session = session_of([fetch(0, 0, 1000)], 7000, [press(4000, :jump(1000))])
  expect final_ledger(session) == Ledger { watched: 100_000 }
}

test "an emptied player has nothing waiting from before the jump" {
  downloads = [fetch(0, 0, 1000), fetch(1, 1000, 1500), fetch(0, 3000, 4000)]
  session = session_of(downloads, 5000, [press(3000, :jump(0))])
  expect final_ledger(session)
    == Ledger { watched: 75_000, replaced: 50_000, skipped: 100_000, waiting: 75_000 }
}

test "failed, canceled, replaced and too late downloads are all discarded" {
  session = session_of(
    [
      fetch(0, 0, 100, bytes: 1, outcome: :failed),
      fetch(0, 100, 200, bytes: 20, outcome: :canceled),
      fetch(1, 200, 300),
      fetch(1, 300, 400, high),
      fetch(2, 400, 9000, bytes: 300),
    ],
    1000,
  )
  expect final_ledger(session) == Ledger { waiting: 1_000_000, replaced: 100_000, unfinished: 321 }
}

test "a better copy that comes too late to be seen was fetched again, and not lost to a jump" {
  played = [fetch(0, 0, 1000), fetch(1, 1000, 2000)]
  expect final_ledger(session_of(played + [fetch(0, 1000, 7000, high)], 9000))
    == Ledger { watched: 200_000, replaced: 1_000_000 }
  expect final_ledger(session_of(played + [fetch(0, 1000, 4000, high)], 9000))
    == Ledger { watched: 425_000, replaced: 775_000 }
}

test "of a late copy, just the part that the viewer jumped over is lost to the jump" {
  downloads = [fetch(0, 0, 1000), fetch(0, 1000, 3000, high)]
  expect final_ledger(session_of(downloads, 4000, [press(2000, :jump(20_000))]))
    == Ledger { watched: 25_000, replaced: 325_000, skipped: 750_000 }
}

test "what's before the start's position was fetched again, and not lost to a jump" {
  downloads = [fetch(5, 0, 1000), fetch(0, 1000, 1500)]
  expect final_ledger(session_of(downloads, 2000, start_position: 22_000))
    == Ledger { watched: 25_000, replaced: 150_000, waiting: 25_000 }
}

test "a viewer who continues loses to a jump just what's beyond the start's position" {
  session = session_of([fetch(5, 0, 1000)], 3000, [press(2000, :jump(0))], start_position: 21_000)
  expect final_ledger(session) == Ledger { watched: 25_000, waiting: 75_000 }

  ahead = [press(2000, :jump(30_000))]
  expect final_ledger(session_of([fetch(5, 0, 1000)], 3000, ahead, start_position: 21_000))
    == Ledger { watched: 25_000, replaced: 25_000, skipped: 50_000 }
}

test "what was seen in an earlier sitting is still fetched again once a jump drops it" {
  downloads = [fetch(5, 0, 1000), fetch(4, 2000, 2500), fetch(4, 3000, 3500, outcome: :failed)]
  presses = [press(1000, :pause), press(3000, :jump(16_000))]
  expect final_ledger(session_of(downloads, 4000, presses, start_position: 21_000))
    == Ledger { replaced: 125_000, skipped: 75_000, unfinished: 100_000 }
}

test "bytes that don't divide evenly still add up" {
  session = session_of([fetch(0, 0, 1000, bytes: 10)], 3666, [press(2333, :jump(2666))])
  expect final_ledger(session) == Ledger { watched: 6, skipped: 3, waiting: 1 }
}

test "it matches a count of each download's milliseconds" (tiny: Tiny, rewinds: Rewinds) {
  for session in tiny.sessions(rewinds) { expect_counted_bytes(session) }
}

fn expect_counted_bytes(session: Session) {
  (drops, stretches) = (find_drops(session), replay(session))
  var shown = Set<(Int, Int)>(), seen = Set<Int>(), newest = Map<Int, Download>()
  for position in 0..session.start_position { seen.add(position) }
  for clock, now in step_through(session) {
    for it in arrivals(session, clock) { newest[it.piece] = it }

    var watched = 0, waiting = 0, skipped = 0
    for it in session.downloads().filter(it => it.finished <= clock) {
      start = it.piece * session.film.piece_length
      length = min(session.film.piece_length, session.film.length - start)
      for offset in 0..length {
        position = start + offset
        bytes = it.bytes * (offset + 1) / length - it.bytes * offset / length
        if shown.has((it.line, position)) {
          watched += bytes
        } else if position >= now.position and now.store.get(it.piece) == it {
          waiting += bytes
        } else if newest.get(it.piece) == it and not seen.has(position) {
          skipped += bytes
        }
      }
    }

    ledger = ledger_at(session, drops, stretches, clock)
    expect (ledger.watched, ledger.waiting, ledger.skipped) == (watched, waiting, skipped)
    if now.screen is :playing(download) {
      shown.add((download.line, now.position))
      seen.add(now.position)
    }
  }
}

test "a viewer who never jumps loses nothing to jumps" (tiny: Tiny) {
  presses = tiny.presses.filter(it => it.1 is not :jump(_))
  for session in Tiny { ..tiny, presses }.with_each_player() {
    (drops, stretches) = (find_drops(session), replay(session))
    for clock in 0..=session.end {
      expect ledger_at(session, drops, stretches, clock).skipped == 0
    }
  }
}
