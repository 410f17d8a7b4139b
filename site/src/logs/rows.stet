// Splits a log into rows of cells, and reads single cells.
import csv
import ../rules/session { Ms }
import ../units

// Something that's wrong with a log. `line` is none if it's about the log as a whole.
pub data Problem { line: Size?, message: Text }

pub data Row { line: Size, kind: Text, cells: List<Text> }

// Cells are separated by commas, or by tabs if they were pasted from a spreadsheet.
pub fn split_rows(text: Str) -> List<Row> {
  claim every later in 0..result.size {
    every earlier in 0..later { result[earlier].line < result[later].line }
  }

  var rows = List<Row>()
  for index, line in (text.strip_prefix("\u{feff}") else text).lines() {
    if line.trim().starts_with("#") { continue }
    var cells = split_cells(line.trim())
    while cells.last() == "" { _ = cells.pop() }
    kind = cells.first() else continue
    rows.push(Row { line: index + 1, kind: kind.lower_ascii(), cells: cells[1..] })
  }

  rows
}

// A line whose quotes aren't valid CSV is split as it stands, as suits a note that quotes someone.
fn split_cells(line: Str) -> List<Text> {
  separator: u8 = if line.has('\t') { '\t' } else { ',' }
  rows = csv.rows(line, separator) catch _ {
    return line.split(separator).list().map(cell => "{cell.trim()}")
  }

  rows.flat_map(cells => cells).map(cell => "{cell.trim()}")
}

pub fn Row.problem(self, message: Str) -> Problem { Problem { line: @line, message } }

// `form` names the cells, with a "?" after the last if it can be left out.
pub fn Row.expect_cells(self, form: Str) {
  most = form.split(',').list().size
  least = if form.ends_with("?") { most - 1 } else { most }
  if not (least <= @cells.size <= most) { fail @problem("Write this row as: {@kind}, {form}") }
}

pub fn Row.number(self, index: Int, name: Str, least: Int, most: Int) -> Int {
  if @cells[index].to_int() is some(number) and least <= number <= most { return number }
  fail @problem(
    "The {name} must be a whole number from {least} to {most.with_commas()}, and not “{@cells[index]}”."
  )
}

pub fn Row.length(self, index: Int, name: Str) -> Ms {
  if units.parse_time(@cells[index]) is some(ms) and Ms.of(ms) is some(length) { return length }
  fail @problem(
    "The {name} must be like 1:38:05 or 4.5, up to 12 hours, and not “{@cells[index]}”."
  )
}

pub fn Row.time_of_day(self, index: Int) -> Int {
  if units.parse_time(@cells[index]) is some(ms) and ms < units.day { return ms }
  fail @problem("“{@cells[index]}” isn't a time of day, such as 20:41:07.250.")
}

// The time since `start`. A session may run past midnight.
pub fn Row.clock(self, index: Int, start: Int) -> Ms {
  Ms.of((@time_of_day(index) - start).floor_mod(units.day))
    else fail @problem("{@cells[index]} is before the start, or more than 12 hours after it.")
}
