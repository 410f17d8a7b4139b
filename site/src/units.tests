expect ["1:02:03.5", "2:03", "123.25", "0.0019"].map(parse_time) == [3_723_500, 123_000, 123_250, 1]

expect ["", "1:60", "1:2:3:4", "-1", "1.", "1.5x", "1.234é", "99999999999999999999"].all(
  it => parse_time(it) is none
)

expect time_of_day(day + 3_723_999) == "01:02:03"
expect [59_999, 245_000, 3_845_000].map(film_time) == ["0:59", "4:05", "1:04:05"]

expect [0, 1, 44, 12_450, 99_950, 3_720_000].map(duration)
  == ["0 s", "0.01 s", "0.04 s", "12.5 s", "1 min 40 s", "1 h 2 min"]

expect [0, 1, 2250, 4001, 60_000].map(exact_seconds)
  == ["0 s", "0.001 s", "2.25 s", "4.001 s", "60.0 s"]

expect [999, 1500, 999_500, 1_234_000_000].map(size) == ["999 B", "2 kB", "1.0 MB", "1.23 GB"]
expect [999, 2450].map(speed) == ["999 kbit/s", "2.5 Mbit/s"]
expect [percent(0, 0), percent(1, 200), percent(2, 3)] == ["0%", "under 1%", "67%"]
expect pieces([2]) == "piece 2" and pieces([2, 3]) == "pieces 2 and 3"
expect pieces([2, 3, 4]) == "pieces 2 to 4"
expect pieces([0, 2, 3, 4, 5, 7, 8]) == "pieces 0, 2 to 5, 7 and 8"
expect naira(2_500_010_000, 500) == "₦1,250.01"

test "a time of day reads back as it was written" (ms: u32) {
  expect parse_time(exact_time_of_day(ms)) == Int(ms) % day
}
