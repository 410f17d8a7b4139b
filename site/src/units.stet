// Times, sizes and speeds, as people write and read them.

pub const day = 24 * 60 * 60 * 1000

// Reads "1:02:03.5", "2:03" or "123.5" as milliseconds. Finer digits are dropped.
pub fn parse_time(text: Str) -> Int? {
  (whole, fraction) = text.cut('.')
  parts = whole.split(':').list()
  if parts.size > 3 { return none }

  var seconds = 0
  for i, part in parts {
    number = try part.parse_digits(10)
    if number > 86_400 or (i > 0 and number >= 60) { return none }
    seconds = seconds * 60 + Int(number)
  }

  digits = fraction else "0"
  if digits.is_empty() or not digits.bytes.all(byte => byte.is_digit()) { return none }
  seconds * 1000 + Int(try "{digits}00".first_bytes(3).parse_digits(10))
}

// "20:41:07"
pub fn time_of_day(ms: Int) -> Text {
  whole = ms % day / 1000
  "{(whole / 3600).zero_pad(2)}:{(whole / 60 % 60).zero_pad(2)}:{(whole % 60).zero_pad(2)}"
}

// "20:41:07.250"
pub fn exact_time_of_day(ms: Int) -> Text { "{time_of_day(ms)}.{(ms % 1000).zero_pad(3)}" }

// "4:05" or "1:04:05"
pub fn film_time(ms: Int) -> Text {
  whole = ms / 1000
  if whole < 3600 { return "{whole / 60}:{(whole % 60).zero_pad(2)}" }
  "{whole / 3600}:{(whole / 60 % 60).zero_pad(2)}:{(whole % 60).zero_pad(2)}"
}

// "0.04 s", "12.5 s" or "2 min 5 s". A time that isn't zero is never shown as zero.
pub fn duration(ms: Int) -> Text {
  if ms == 0 { return "0 s" }
  if ms < 100 { return "{decimal(max(ms, 10), 1000, 2)} s" }
  if ms < 99_950 { return "{decimal(ms, 1000, 1)} s" }
  whole = (ms + 500) / 1000
  if whole < 3600 { return "{whole / 60} min {whole % 60} s" }
  "{whole / 3600} h {whole / 60 % 60} min"
}

// "5.0 s", "2.5 s" or "4.001 s", with nothing rounded away.
pub fn exact_seconds(ms: Int) -> Text {
  if ms == 0 { return "0 s" }
  places = if ms % 100 == 0 { 1 } else if ms % 10 == 0 { 2 } else { 3 }
  "{decimal(ms, 1000, places)} s"
}

// Sizes are in powers of ten.
pub fn size(bytes: Int) -> Text {
  if bytes < 1000 { return "{bytes} B" }
  if bytes < 999_500 { return "{(bytes + 500) / 1000} kB" }
  if bytes < 999_950_000 { return "{decimal(bytes, 1_000_000, 1)} MB" }
  "{decimal(bytes, 1_000_000_000, 2)} GB"
}

pub fn speed(kbps: Int) -> Text {
  if kbps < 1000 { "{kbps} kbit/s" } else { "{decimal(kbps, 1000, 1)} Mbit/s" }
}

// "piece 2", "pieces 2 and 3" or "pieces 2 to 5, 7 and 9". The numbers are in order.
pub fn pieces(numbers: [Int]) -> Text {
  var names = List<Text>(), from = 0
  for i, number in numbers {
    if numbers.get(i + 1) == number + 1 { continue }
    if i - from >= 2 {
      names.push("{numbers[from]} to {number}")
    } else {
      names.append(numbers[from..i + 1].map(it => "{it}"))
    }

    from = i + 1
  }

  last = names.pop() else return "no pieces"
  noun = if numbers.size == 1 { "piece" } else { "pieces" }
  if names.is_empty() { "{noun} {last}" } else { "{noun} {names.join(", ")} and {last}" }
}

pub fn percent(part: Int, whole: Int) -> Text {
  if part == 0 { return "0%" }
  if part * 100 < whole { "under 1%" } else { "{(part * 100 + whole / 2) / whole}%" }
}

// What these bytes cost, to the nearest kobo.
pub fn naira(bytes: Int, naira_per_gb: Int) -> Text {
  "₦{decimal(bytes * naira_per_gb, 1_000_000_000, 2)}"
}

// `amount / unit`, rounded half up.
fn decimal(amount: Int, unit: Int, places: Int) -> Text {
  scale = 10.pow(places)
  step = unit / scale
  steps = (amount + step / 2) / step
  "{(steps / scale).with_commas()}.{(steps % scale).zero_pad(places)}"
}
