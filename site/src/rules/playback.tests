import ../testing/answers { analyzed, findings }
import ../testing/logs { continuing, next_after_3_s, next_in_time }
import ../testing/model { step_through }
import ../testing/sessions { fetch, high, press, session_of }
import ../testing/tiny { Rewinds, Tiny }
import ./session { Amounts }

fn word_for(screen: Screen) -> Text {
  match screen {
    :playing(download) => download.quality.name
    :paused => "paused"
    :stalled => "stalled"
    :over => "over"
  }
}

fn story(session: Session) -> List<Text> {
  replay(session).map(it => "{it.from}-{it.to} {word_for(it.screen)} at {it.position}")
}

test "playback waits for each piece, whatever has arrived beyond it" {
  session = session_of([fetch(0, 0, 1000), fetch(2, 0, 2000), fetch(1, 1000, 7000)], 16_000)
  expect story(session) == [
    "0-1000 stalled at 0", "1000-5000 240p at 0", "5000-7000 stalled at 4000",
    "7000-11000 240p at 4000", "11000-15000 240p at 8000", "15000-16000 stalled at 12000",
  ]
}

test "a piece that arrives just as it's needed causes no stall" {
  session = session_of([fetch(0, 0, 1000), fetch(1, 1000, 5000)], 6000)
  expect story(session)[1..] == ["1000-5000 240p at 0", "5000-6000 240p at 4000"]
}

test "a request that failed or was canceled gives nothing to play" {
  session =
    session_of([fetch(0, 0, 500, outcome: :failed), fetch(0, 500, 900, outcome: :canceled)], 3000)
  expect story(session) == ["0-3000 stalled at 0"]
}

test "a pause holds the playhead, and hides a stall" {
  session = session_of([fetch(0, 0, 2000)], 9000, [press(1000, :pause), press(6000, :resume)])
  expect story(session) == ["0-1000 stalled at 0", "1000-6000 paused at 0", "6000-9000 240p at 0"]
}

test "the last piece is short, and the film is over after it" {
  session = session_of([fetch(9, 0, 1000)], 5000, [press(0, :jump(37_000))])
  expect story(session)[1..] == ["1000-2000 240p at 37000", "2000-5000 over at 38000"]
}

test "a newer copy of a piece takes the place of the older" {
  session = session_of([fetch(0, 0, 1000), fetch(1, 0, 1000), fetch(1, 1000, 3000, high)], 6000)
  expect story(session).last() == "5000-6000 720p at 4000"
}

test "a jump back plays at once if nothing is fetched again" {
  session = session_of([fetch(0, 0, 1000), fetch(1, 1000, 2000)], 8000, [press(6000, :jump(1000))])
  expect story(session).last() == "6000-8000 240p at 1000"
}

test "a jump back that fetches its piece again has emptied the player" {
  downloads = [fetch(0, 0, 1000), fetch(1, 1000, 2000), fetch(0, 6000, 7000)]
  expect story(session_of(downloads, 11_000, [press(6000, :jump(1000))]))[3..]
    == ["6000-7000 stalled at 1000", "7000-10000 240p at 1000", "10000-11000 stalled at 4000"]
}

test "a better copy that's fetched after a jump within the reserve empties nothing" {
  downloads = [fetch(0, 0, 100), fetch(1, 0, 200), fetch(2, 0, 300), fetch(2, 1000, 2000, high)]
  expect story(session_of(downloads, 6000, [press(1000, :jump(4000))]))[2..]
    == ["1000-5000 240p at 4000", "5000-6000 720p at 8000"]
}

test "a jump ahead and back again keeps the pieces that are never fetched twice" {
  downloads = [fetch(0, 0, 100), fetch(5, 1000, 1500)]
  presses = [press(1000, :jump(20_000)), press(2000, :jump(0))]
  expect story(session_of(downloads, 3000, presses)).last() == "2000-3000 240p at 0"
}

// The player starts with 2.5 s of film, and refills to 5 s.
fn patient_story(downloads: [Download], end: Ms, presses: List<Press> = []) -> List<Text> {
  story(session_of(downloads, end, presses, amounts: Amounts { to_start: 2500, to_refill: 5000 }))
}

const late = [fetch(0, 0, 1000), fetch(1, 1000, 6000), fetch(2, 6000, 11_000)]

test "a waiting film goes on when the reserve reaches its amount, and a gap holds it back" {
  expect patient_story(
    [fetch(0, 0, 1000), fetch(1, 1000, 6000), fetch(3, 0, 7000), fetch(2, 6000, 11_000)],
    12_000,
  )
    == [
      "0-1000 stalled at 0",
      "1000-5000 240p at 0",
      "5000-6000 stalled at 4000",
      "6000-11000 stalled at 4000",
      "11000-12000 240p at 4000",
    ]
}

test "a reserve that reaches the film's end is enough" {
  expect patient_story([fetch(9, 0, 1000)], 2000, [press(0, :jump(36_000))])[1]
    == "1000-2000 240p at 36000"
}

test "a wait can begin in a pause, last through one, or end in one" {
  expect patient_story(late, 12_000, [press(5000, :pause), press(9000, :resume)])[2..]
    == ["5000-9000 paused at 4000", "9000-11000 stalled at 4000", "11000-12000 240p at 4000"]
  expect patient_story(late, 13_000, [press(7000, :pause), press(12_000, :resume)])[4..]
    == ["7000-12000 paused at 4000", "12000-13000 240p at 4000"]
}

test "a jump to a held piece ends a wait, even to the same place" {
  expect patient_story(late, 8000, [press(7000, :jump(4000))]).last() == "7000-8000 240p at 4000"
}

test "after a jump the player needs the amount to start, and repeating the jump doesn't end the wait" {
  expect patient_story(late, 7000, [press(2000, :jump(5500))]).last() == "6000-7000 240p at 5500"
  expect patient_story(late, 12_000, [press(2000, :jump(5501)), press(7000, :jump(5501))])[4..]
    == ["7000-11000 stalled at 5501", "11000-12000 240p at 5501"]
}

test "a viewer who continues starts at that position, with nothing held" {
  session = session_of([fetch(0, 0, 500), fetch(5, 0, 1000)], 4000, start_position: 22_000)
  expect story(session)
    == ["0-1000 stalled at 22000", "1000-3000 240p at 22000", "3000-4000 stalled at 24000"]
}

test "a jump at the very start sets off from the start's position" {
  session = session_of([fetch(0, 0, 500)], 1000, [press(0, :jump(0))], start_position: 22_000)
  expect story(session) == ["0-500 stalled at 0", "500-1000 240p at 0"]
  expect replay(session)[0].last_jump == Jump { at: 0, from: 22_000, to: 0 }
}

test "a player that continues needs the amount to start" {
  for (row, wait) in [("player,6,3", 2000), ("player,2.5,10", 1000)] {
    analysis = analyzed(continuing(next_in_time + [row]))
    expect analysis.wait_to_start() == wait and analysis.freezes.is_empty()
  }
}

test "a tap on the start's position changes nothing, but a jump there from 0:00 is a jump" {
  expect findings(continuing(next_after_3_s + ["jump,0.5,40:02"], from: "40:02"))
    == findings(continuing(next_after_3_s, from: "40:02"))
  for log in [
    continuing(next_after_3_s + ["jump,0,40:02"], from: "0"),
    continuing(next_after_3_s + ["jump,0,0", "jump,0,40:02"], from: "40:02"),
  ] {
    expect findings(log).contains("The jump from 0:00 to 40:02 left only 2.0 s")
  }
}

test "it matches a player that's stepped through each millisecond" (tiny: Tiny, rewinds: Rewinds) {
  for session in tiny.sessions(rewinds) {
    stretches = replay(session)
    for clock, frame in step_through(session)[..session.end] {
      stretch = stretch_at(stretches, clock)
      expect (stretch.screen, stretch.position_at(clock)) == (frame.screen, frame.position)
      expect stretch.emptied_at == frame.emptied_at
    }
  }
}
