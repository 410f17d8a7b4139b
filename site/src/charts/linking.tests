import ../testing/answers { analyzed }
import ../testing/logs { one_of_each }

fn seconds(from: Int, to: Int) -> Span { Span { from: from * 1000, to: to * 1000 } }

fn example() -> Analysis { analyzed(one_of_each) }

test "the film's axis runs to the last piece that was downloaded" {
  expect whole_film(example()) == seconds(0, 36)
}

test "clock time maps to the film that was played or waited for" {
  expect film_for(example(), seconds(10, 18)) == seconds(5, 12)
  expect film_for(example(), seconds(21, 25)) == seconds(9, 32)
}

test "a part of the film maps to when it was on screen, with its freezes" {
  expect clock_for(example(), seconds(6, 9)) == seconds(11, 21)
}

test "a part that was jumped over maps to when it was downloaded" {
  expect clock_for(example(), seconds(13, 15)) == Span { from: 19_500, to: 21_500 }
  expect clock_for(example(), seconds(20, 24)) == seconds(0, 30)
}

test "a position has a moment only if it was played" {
  expect when_played(example(), 29_000, seconds(0, 30)) == 25_000
  expect when_played(example(), 11_000, seconds(0, 30)) is none
}
