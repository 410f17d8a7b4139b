// The session that's open.
import storage
import widgets/toasts
import ./focus
import ./logs/reader { SessionLog, largest_log, read_log }
import ./logs/rows { Problem, with_line_feeds }
import ./logs/samples { samples }
import ./rules/analysis { analyze }
import ./units

pub type Price = Int where 0 <= it <= 100_000, "Enter a price in whole naira, up to 100,000."

// A log in the editor, with whatever stopped it from opening.
pub data Draft { text: Text, problems: List<Problem> = [] }

var source = samples[0].log
pub var log = read_log(samples[0].log) catch _ { panic("the samples are well formed") }
pub var times_opened = 0
pub var draft: Draft? = none
pub live is_sample = samples.any(sample => sample.log == @source)
pub live analysis = analyze(@log.session)

live saved_price = storage.slot("naira-per-gb", 500)
pub live price: Price = Price.of(@saved_price.value) else 500

// A log that can't be read goes to the editor, and the session that's open stays as it is.
pub fn open_log(text: Str) {
  @log = read_log(text) catch unreadable {
    @draft = Draft { text: with_line_feeds(text), problems: unreadable.problems }
    return
  }

  @source = text
  @times_opened += 1
  @draft = none
  focus.start_over()
}

pub action open_files(files: List<File>) {
  restart if running

  file = files.first() else return
  if files.size > 1 {
    toasts.show("One session opens at a time, so this is the first file.")
  }

  if Files.size(file) > largest_log {
    toasts.show(
      "That file is over {units.size(largest_log)}, which is too large for one session.",
      kind: :error,
    )
  } else if await Files.read_text(file) is some(text) {
    open_log(text)
  } else {
    toasts.show("That file isn't text. A log is a CSV file in UTF-8.", kind: :error)
  }
}

pub fn open_editor() { @draft = Draft { text: with_line_feeds(@source) } }

pub fn close_editor() { @draft = none }

pub fn set_price(naira: Price) { @saved_price.set(naira) }
