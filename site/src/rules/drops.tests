import ../testing/sessions { fetch, press, session_of }

// The player has pieces 0 to 3 when the viewer jumps back at 6 s, and piece 0 comes again at 7 s.
// This gives the pieces that it holds when the session ends.
fn held_after(later: List<Download>, presses: List<Press> = []) -> List<Int> {
  downloads = List.filled_by(4, piece => fetch(piece, 0, 1000)) + [fetch(0, 6000, 7000)] + later
  session = session_of(downloads, 20_000, [press(6000, :jump(0))] + presses)
  drops = find_drops(session)
  List.filled_by(10, piece => Int(piece)).filter(piece => {
    drops.held_copy(session, piece, session.end, session.end) is not none
  })
}

test "a request beyond the held pieces keeps them, however it ends" {
  expect held_after([]) == [0]
  expect held_after([fetch(4, 6001, 8000, outcome: :failed)]) == [0, 1, 2, 3]
}

test "pieces that are asked for again are dropped only before the first that's passed over" {
  again = [fetch(1, 7000, 8000, outcome: :failed), fetch(3, 8000, 9000, outcome: :failed)]
  expect held_after(again) == [0, 2, 3]
}

test "a piece that hadn't arrived by the jump isn't passed over" {
  again = List.filled_by(3, i => fetch(i + 1, 7000, 8000, outcome: :failed))
  around = again + [fetch(6, 0, 1000), fetch(5, 8000, 9000)]
  expect held_after(around + [fetch(4, 0, 6000)]) == [0, 4, 5, 6]
  expect held_after(around + [fetch(4, 0, 6001)]) == [0, 4, 5]
}

test "a request from the next jump on passes over nothing" {
  expect held_after([fetch(4, 8000, 9000)], [press(8001, :jump(500))]) == [0, 1, 2, 3, 4]
  expect held_after([fetch(4, 8000, 9000)], [press(8000, :jump(500))]) == [0, 4]
}

test "a jump to the same place is the next jump only once the film has moved on" {
  beyond = [fetch(4, 10_000, 11_000)]
  expect held_after(beyond, [press(7000, :jump(0))]) == [0, 1, 2, 3, 4]
  expect held_after(beyond, [press(7001, :jump(0))]) == [0, 4]
  expect held_after(beyond, [press(7000, :pause), press(9000, :jump(0))]) == [0, 1, 2, 3, 4]
}

test "a jump doesn't bring back what an earlier one dropped" {
  later = [fetch(0, 9000, 10_000), fetch(4, 10_000, 11_000)]
  expect held_after(later, [press(9000, :jump(0))]) == [0, 4]
}
