import extra/code_view { CodeField, Mark }
import widgets/dialog
import ../desk
import ../logs/rows { Problem }

const problems_shown = 5

pub view LogEditor(draft: desk.Draft) {
  <dialog.AlertDialog
    class="log-editor"
    aria-label="The session's log"
    on.close={desk.close_editor()}
  >
    <h2>"The session's log"</h2>
    <div class="sides">
      <div class="stack">
        <Field draft={draft}/>
      </div>
      <Format/>
    </div>
  </dialog.AlertDialog>
}

view Field(draft: desk.Draft) {
  var text = draft.text
  live problems = if @text == draft.text { draft.problems } else { [] }

  // A faulty file may be dropped while the editor is open.
  task follow_draft {
    restart on draft.text

    @text = draft.text
  }

  // Escape lets the next Tab leave the field, so here it mustn't also close the dialog.
  <div on.keydown={if event.key == "Escape" { event.prevent_default() }}>
    <CodeField aria-label="Log" value={edit @text} marks={marks(@text, @problems)}/>
  </div>
  if not @problems.is_empty() { <Problems problems={@problems}/> }
  <div class="row">
    <button class="primary" on.click={desk.open_log(@text)}>"Rebuild the session"</button>
    <button on.click={desk.close_editor()}>"Cancel"</button>
  </div>
}

fn marks(text: Str, problems: [Problem]) -> List<Mark> {
  lines = text.lines()
  problems.filter_map(problem => {
    line = try problem.line
    Mark { line, start: 0, end: (try lines.get(line - 1)).size }
  })
}

view Problems(problems: List<Problem>) {
  <ul class="problems" role="alert">
    for i, problem in problems[..min(problems.size, problems_shown)] key i {
      <li>
        if problem.line is some(line) { <strong>"Line {line}: "</strong> } {problem.message}
      </li>
    }
    if problems.size > problems_shown { <li>"And {problems.size - problems_shown} more."</li> }
  </ul>
}

const row_kinds = [
  (
    "film, title, length, seconds in a piece",
    "Pieces are counted from 0. Their length can't be finer than a millisecond, so write 4.171 for 4.170833.",
  ),
  ("quality, name, kbit/s", "One row for each quality on offer."),
  (
    "player, seconds to start, seconds to refill",
    "How much film a waiting player builds up, from 0 to 60. Without this row, both are 0.",
  ),
  ("start, time", "When the viewer pressed Play, as in 20:41:07.250."),
  (
    "start, time, position",
    "The same, for a viewer who continued from an earlier sitting, as in 40:00. It must be before the film's end.",
  ),
  (
    "download, requested, finished, piece, quality, bytes",
    "Add “failed” or “canceled” if it didn't arrive.",
  ),
  ("pause, time", "And “resume, time” to go on."),
  ("jump, time, position", "The position is in the film, as in 12:30."),
  ("end, time", "When the viewer left."),
  ("note, anything", "This one is optional."),
]

view Format() {
  <aside aria-label="The log's format">
    <p>
      "Paste a log, or change this one. Rows can be in any order, with commas or tabs. Nothing leaves this browser. "
      "To leave the field by keyboard, press Escape and then Tab."
    </p>
    <dl>
      for (form, meaning) in row_kinds key form { <dt><code>{form}</code></dt><dd>{meaning}</dd> }
    </dl>
  </aside>
}
