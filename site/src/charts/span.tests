const minute = Span { from: 0, to: 60_000 }

test "zooming keeps what's under the pointer where it is" {
  expect minute.moved(minute, 0.25, 0.25, 2.0) == Span { from: 7500, to: 37_500 }
}

test "panning follows the pointer, and stops at the edge" {
  part = Span { from: 10_000, to: 20_000 }
  expect part.moved(minute, 0.5, 0.7, 1.0) == Span { from: 8000, to: 18_000 }
  expect part.moved(minute, 0.0, 5.0, 1.0) == Span { from: 0, to: 10_000 }
}

test "a scale of zero shows everything" {
  expect Span { from: 10_000, to: 20_000 }.moved(minute, 0.5, 0.5, 0.0) == minute
}

test "no gesture leaves the bounds" (grabbed: F64, dropped: F64, scale: F64, width: u16) {
  bounds = Span { from: 500, to: 501 + Int(width) }
  moved = bounds.moved(bounds, grabbed, dropped, scale)
  expect bounds.has(moved.from) and bounds.has(moved.to)
}

expect minute.fit(30_000, 30_000) == Span { from: 29_000, to: 31_000 }
expect minute.ticks(4, offset: 5000) == [10_000, 25_000, 40_000, 55_000]
