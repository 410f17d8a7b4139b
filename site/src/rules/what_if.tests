import ../testing/answers { reason_text, verdicts }
import ../testing/sessions { fetch, high, low, press, session_of }
import ./find_freezes { find_freezes }
import ./playback { replay }

test "the smallest quality is never too ambitious" {
  expect verdicts([fetch(1, 1000, 9000, low)], 10_000) == ["5000-9000 100 kbps"]
}

test "a speed isn't stretched beyond the bytes that came" {
  given_up = fetch(1, 1000, 1100, high, bytes: 99_000, outcome: :canceled)
  expect verdicts([given_up, fetch(1, 5000, 7000)], 8000) == ["5000-7000 late"]
}

test "a smaller version of the film's short last piece is sized by that piece's own length" {
  // Piece 9 is 2 s long, so 240p takes 50,000 bytes, and is needed at 6 s.
  downloads = [
    fetch(8, 0, 2000),
    fetch(9, 2000, 5000, high, bytes: 90_000, outcome: :canceled),
    fetch(9, 5000, 7000, bytes: 50_000),
  ]
  session = session_of(downloads, 8000, [press(0, :jump(32_000))])
  expect find_freezes(session, replay(session)).map(it => reason_text(it.reason))
    == ["240p by 3667"]
}
