import ../testing/answers { freezes_and_bytes, went_on }
import ../testing/logs { goes_on_from_8, jumps_back }
import ../testing/sessions { fetch, press, session_of }

// The player has pieces 0 to 3 when the viewer jumps back at 6 s, and piece 0 comes again at 7 s.
// This gives the pieces that it holds when the session ends.
fn held_after(later: List<Download>, presses: List<Press> = []) -> List<Int> {
  downloads = List.filled_by(4, piece => fetch(piece, 0, 1000)) + [fetch(0, 6000, 7000)] + later
  session = session_of(downloads, 20_000, [press(6000, :jump(0))] + presses)
  drops = find_drops(session)
  List.filled_by(10, piece => Int(piece)).filter(piece => {
    drops.held_copy(session, piece, session.end, session.end) is not none
  })
}

test "a request beyond the held pieces keeps them, however it ends" {
  expect held_after([]) == [0]
  expect held_after([fetch(4, 6001, 8000, outcome: :failed)]) == [0, 1, 2, 3]
}

test "pieces that are asked for again are dropped only before the first that's passed over" {
  again = [fetch(1, 7000, 8000, outcome: :failed), fetch(3, 8000, 9000, outcome: :failed)]
  expect held_after(again) == [0, 2, 3]
}

test "a piece that hadn't arrived by the jump isn't passed over" {
  again = List.filled_by(3, i => fetch(i + 1, 7000, 8000, outcome: :failed))
  around = again + [fetch(6, 0, 1000), fetch(5, 8000, 9000)]
  expect held_after(around + [fetch(4, 0, 6000)]) == [0, 4, 5, 6]
  expect held_after(around + [fetch(4, 0, 6001)]) == [0, 4, 5]
}

test "a request from the next jump on passes over nothing" {
  expect held_after([fetch(4, 8000, 9000)], [press(8001, :jump(500))]) == [0, 1, 2, 3, 4]
  expect held_after([fetch(4, 8000, 9000)], [press(8000, :jump(500))]) == [0, 4]
}

test "a jump to the same place is the next jump only once the film has moved on" {
  beyond = [fetch(4, 10_000, 11_000)]
  expect held_after(beyond, [press(7000, :jump(0))]) == [0, 1, 2, 3, 4]
  expect held_after(beyond, [press(7001, :jump(0))]) == [0, 4]
  expect held_after(beyond, [press(7000, :pause), press(9000, :jump(0))]) == [0, 1, 2, 3, 4]
}

test "a jump doesn't bring back what an earlier one dropped" {
  later = [fetch(0, 9000, 10_000), fetch(4, 10_000, 11_000)]
  expect held_after(later, [press(9000, :jump(0))]) == [0, 4]
}

const jump_back = "1. Jump: 1.0 s from 00:00:10, at 0:00 in the film. The jump from 0:09 to 0:00 left nothing in reserve. {went_on}"

test "a player that goes on beyond what it still holds has no outage after a jump back" {
  expect freezes_and_bytes(jumps_back(goes_on_from_8)) == [
    jump_back,
    "Of 1.1 MB downloaded, 950 kB was watched, 0 B was discarded and 150 kB was still waiting.",
  ]
}

test "a jump back drops the pieces before the first that's passed over" {
  expect freezes_and_bytes(jumps_back([
    "download,11,20,1,240p,100000", "download,20,21,8,240p,100000",
  ]))
    == [
      jump_back,
      "2. Outage: 5.0 s from 00:00:15, at 0:04 in the film. The line carried piece 1 at 88 kbit/s, and even 240p needs 200 kbit/s. {went_on}",
      "Of 1.1 MB downloaded, 925 kB was watched, 0 B was discarded and 175 kB was still waiting.",
    ]
}

test "a jump back drops everything if nothing is passed over" {
  for rows in [jumps_back([]), jumps_back(["download,10,10.5,8,240p,0,canceled"])] {
    [first, second, bytes] = freezes_and_bytes(rows) else panic("there are two freezes")
    expect first == jump_back and second.starts_with("2. Outage: 30.0 s from 00:00:15")
    expect bytes
      == "Of 900 kB downloaded, 325 kB was watched, 575 kB was discarded and 0 B was still waiting."
  }
}

test "tapping a jump back again doesn't hide what the player kept" {
  expect freezes_and_bytes(jumps_back(goes_on_from_8 + ["jump,10.5,0:00"]))
    == freezes_and_bytes(jumps_back(goes_on_from_8))
  expect freezes_and_bytes(jumps_back(goes_on_from_8 + ["jump,10.5,0:00"])).size == 2
}
