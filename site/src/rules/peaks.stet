// A list of numbers, in which the next that's above a limit is found without reading all those on
// the way. A log can have tens of thousands of jumps, and as many pieces to search for each.

// `highest[i]` is the greatest of the values from `i` up to `leap(i)`.
pub type Peaks { pub readonly values: List<Int>, highest: List<Int> }
  claim @highest.size == @values.size
  claim every i, peak in @highest {
    every j in i..min(leap(i), @values.size) { @values[j] <= peak }
  }

// As in a Fenwick tree, each leap is at least twice as long as the one that led to it.
fn leap(index: Size) -> Int {
  claim result > index

  index | (index + 1)
}

pub fn Peaks.new(take values: List<Int>) -> Peaks {
  claim result.values == values

  highest = List.filled_by(values.size, i => {
    values[i..min(leap(i), values.size)].max() else panic("a leap has a value")
  })

  Peaks { values, highest }
}

// The first index in `from..to` whose value is above the limit.
pub fn Peaks.first_above(self, limit: Int, from: Int, to: Int) -> Int? {
  proved require 0 <= from and to <= @values.size
  claim if result is some(found) { from <= found < to and @values[found] > limit }
  claim every i in from..(result else to) { @values[i] <= limit }

  var index = from
  while index < to {
    if @values[index] > limit { return index }
    index = if @highest[index] > limit { index + 1 } else { leap(index) }
  }

  none
}
