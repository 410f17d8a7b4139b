import fields
import extra/data_table { column }
import widgets/tabs
import ../desk
import ../focus
import ../rules/freeze { Cause, Freeze }
import ../rules/ledger { Account, add_up }
import ../units
import ../wording

type Listing = freezes | downloads

pub view Tables() {
  var listing = Listing.freezes

  <section class="panel tables" aria-label="Freezes and downloads">
    <tabs.Tabs
      id="listing"
      aria-label="Lists"
      items={Listing.all}
      selected={@listing}
      on.select={@listing = value}
    >
      view label(item) {
        match item {
          :freezes => "Freezes ({desk.analysis.freezes.size})"
          :downloads => "Downloads ({desk.analysis.accounts.size})"
        }
      }
    </tabs.Tabs>
    // The key clears a search or a filter that was meant for another session.
    <tabs.Panel id="listing" key={desk.times_opened}>
      if @listing == :freezes { <FreezeTable/> } else { <DownloadTable/> }
    </tabs.Panel>
  </section>
}

data FreezeRow { number: Int, clock: Int, position: Int, length: Int, cause: Cause, story: Text }
FreezeRow is fields.Fields

const freeze_columns = [
  column("number", "Freeze", width: 90),
  column("clock", "Clock", width: 110),
  column("position", "In the film", width: 110),
  column("length", "Lasted", width: 110),
  column("cause", "Cause", width: 180),
  column("story", "What happened", width: 230),
]

fn freeze_rows(freezes: [Freeze]) -> List<FreezeRow> {
  List.filled_by(freezes.size, index => {
    freeze = freezes[index]
    FreezeRow {
      number: index + 1,
      clock: freeze.from,
      position: freeze.position,
      length: freeze.duration(),
      cause: freeze.reason.cause(),
      story: wording.headline(freeze.reason),
    }
  })
}

fn show_freeze(index: Int) {
  focus.choose(index)
  focus.frame_chosen()
  Window.scroll_into_view("panes")
}

view FreezeTable() {
  live rows = freeze_rows(desk.analysis.freezes)
  live table = data_table.table(
    @rows,
    row => "{row.number}",
    freeze_columns,
    default_sort: "number",
    is_paged: false,
  )

  <data_table.Table
    table={@table}
    label="Freezes"
    empty="This session has no freezes."
    class="rows in-pane"
  >
    view cell(row, field) {
      match field {
        "number" => <button
          class="link"
          aria-label="Show freeze {row.number}"
          on.click={show_freeze(row.number - 1)}
        >
          "Show {row.number}"
        </button>
        "clock" => "{units.time_of_day(desk.log.start + row.clock)}"
        "position" => "{units.film_time(row.position)}"
        "length" => "{units.duration(row.length)}"
        "cause" => <span class="keyed cause-{row.cause.name}">{wording.cause_name(row.cause)}</span>
        else => "{row.story}"
      }
    }
  </data_table.Table>
}

data DownloadRow {
  line: Int,
  requested: Int,
  piece: Int,
  quality: Text,
  bytes: Int,
  kbps: Int,
  unwatched: Int,
  fate: Text,
}

DownloadRow is fields.Fields

const download_columns = [
  column("requested", "Requested", width: 120),
  column("piece", "Piece", width: 75),
  column("kbps", "Speed", width: 100),
  column("bytes", "Bytes", width: 100),
  column("unwatched", "Unwatched", width: 115),
  column("quality", "Quality", filter: true, width: 125),
  column("fate", "Fate", filter: true, width: 140),
]

fn download_row(account: Account) -> DownloadRow {
  download = account.download
  DownloadRow {
    line: download.line,
    requested: download.requested,
    piece: download.piece,
    quality: download.quality.name,
    bytes: download.bytes,
    kbps: download.kbps(),
    unwatched: add_up([account]).unwatched(),
    fate: wording.fate_of(account),
  }
}

view DownloadTable() {
  live rows = desk.analysis.accounts.map(download_row)
  live table = data_table.table(
    @rows,
    row => "{row.line}",
    download_columns,
    default_sort: "requested",
    is_paged: false,
  )

  <div class="row">
    <data_table.Filter table={@table} field="quality"/>
    <data_table.Filter table={@table} field="fate"/>
  </div>
  <data_table.Table
    table={@table}
    label="Downloads"
    empty="This session has no downloads."
    class="rows in-pane"
  >
    view cell(row, field) {
      match field {
        "requested" => "{units.exact_time_of_day(desk.log.start + row.requested)}"
        "kbps" => "{units.speed(row.kbps)}"
        "bytes" => "{row.bytes.with_commas()}"
        "unwatched" => "{row.unwatched.with_commas()}"
        else => "{@table.cell_text(row, field)}"
      }
    }
  </data_table.Table>
}
