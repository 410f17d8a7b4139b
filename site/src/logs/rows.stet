// Splits a log into rows of cells, and reads single cells.
import csv
import ../rules/session { Amount, Ms }
import ../units

// Something that's wrong with a log. `line` is none if it's about the log as a whole.
pub data Problem { line: Size?, message: Text }

pub data Row { line: Size, kind: Text, cells: List<Text> }

// Cells are separated by commas, or by tabs if they were pasted from a spreadsheet.
pub fn split_rows(text: Str) -> List<Row> {
  claim every later in 0..result.size {
    every earlier in 0..later { result[earlier].line < result[later].line }
  }

  var rows = List<Row>()
  for index, line in with_line_feeds(text.strip_prefix("\u{feff}") else text).lines() {
    if line.trim().starts_with("#") { continue }
    cells = split_cells(line.trim())
    kind = cells.first() else continue
    rows.push(Row { line: index + 1, kind: kind.lower_ascii(), cells: cells[1..] })
  }

  rows
}

// Some spreadsheets end a line with just a carriage return.
pub fn with_line_feeds(text: Str) -> Text { text.replace("\r\n", "\n").replace("\r", "\n") }

// The first comma or tab is the line's separator. A line whose quotes aren't valid CSV is split as
// it stands, as suits a note that quotes someone.
fn split_cells(line: Str) -> List<Text> {
  separator: Str = if line.cut(',').0.has('\t') { "\t" } else { "," }
  var cells = csv.rows(line, separator[0]).flat_map(row => row) catch _ {
    line.split(separator[0]).list().map(cell => "{cell}")
  }

  while cells.last() is some(last) and last.is_blank() { _ = cells.pop() }

  // All that follows the word "note" is one cell, so its own commas are kept.
  if cells.size > 1 and cells[0].trim().lower_ascii() == "note" {
    cells = [cells[0], cells[1..].join(separator)]
  }

  cells.map(cell => "{cell.trim()}")
}

pub fn Row.problem(self, message: Str) -> Problem { Problem { line: @line, message } }

// `form` names the cells, with a "?" after the last if it can be left out.
pub fn Row.expect_cells(self, form: Str) {
  most = form.split(',').list().size
  least = if form.ends_with("?") { most - 1 } else { most }
  if not (least <= @cells.size <= most) { fail @problem("Write this row as: {@kind}, {form}") }
}

pub fn Row.number(self, index: Int, name: Str, least: Int, most: Int) -> Int {
  if @cells[index].to_int() is some(number) and least <= number <= most { return number }
  fail @problem(
    "The {name} must be a whole number from {least} to {most.with_commas()}, and not “{@cells[index]}”."
  )
}

pub fn Row.length(self, index: Int, name: Str) -> Ms {
  if units.parse_time(@cells[index]) is some(ms) and Ms.of(ms) is some(length) { return length }
  fail @problem(
    "The {name} must be like 1:38:05 or 4.5, up to 12 hours, and not “{@cells[index]}”."
  )
}

// The cell has nothing finer than a millisecond, which reading it would drop.
pub fn Row.is_exact(self, index: Int) -> Bool {
  fraction = @cells[index].cut('.').1 else ""
  fraction.size <= 3 or fraction.bytes[3..].all(digit => digit == '0')
}

// Unlike a time, an amount has no minutes, and nothing finer than a millisecond to be dropped.
pub fn Row.amount(self, index: Int, name: Str) -> Amount {
  cell = @cells[index]
  if @is_exact(index)
      and not cell.has(':')
      and units.parse_time(cell) is some(ms)
      and Amount.of(ms) is some(amount) {
    return amount
  }

  fail @problem("The {name} must be from 0 to 60, to the millisecond, and not “{cell}”.")
}

pub fn Row.time_of_day(self, index: Int) -> Int {
  if units.parse_time(@cells[index]) is some(ms) and ms < units.day { return ms }
  fail @problem("“{@cells[index]}” isn't a time of day, such as 20:41:07.250.")
}

// The time since `start`. A session may run past midnight.
pub fn Row.clock(self, index: Int, start: Int) -> Ms {
  Ms.of((@time_of_day(index) - start).floor_mod(units.day))
    else fail @problem("{@cells[index]} is before the start, or more than 12 hours after it.")
}
