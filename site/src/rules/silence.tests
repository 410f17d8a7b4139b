import ../testing/answers { verdicts }
import ../testing/sessions { fetch, high }

test "silences add up, and requests that overlap cover their shared time once" {
  // From 5 s to 21 s, these cover 5-6, 9-13 and 20-21, though they last for over 16 s in all.
  downloads = [
    fetch(1, 20_000, 21_000),
    fetch(1, 10_000, 13_000, outcome: :canceled),
    fetch(1, 9000, 12_000, outcome: :canceled),
    fetch(1, 10_500, 11_000, outcome: :failed),
    fetch(1, 9000, 13_000, outcome: :canceled),
    fetch(1, 1000, 6000, high, bytes: 600_000, outcome: :failed),
  ]
  expect verdicts(downloads, 22_000) == ["5000-21000 silent 10000, failed 2"]
}

test "a request for another piece doesn't break a silence" {
  expect verdicts([fetch(2, 1000, 20_000)], 20_000) == ["5000-20000 silent 15000, failed 0"]
}
