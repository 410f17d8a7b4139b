// The lane that's drawn against the film. It has a row for each quality, with the best on top, and
// a cell for each download, colored by what became of it.
import ../rules/ledger { Account, Fate }
import ../rules/session { Quality }
import ./shapes { Guide, box, lane_height }
import ./span { Span }

fn row_height(qualities: [Quality]) -> F64 { lane_height / F64(qualities.size) }

fn row_top(qualities: [Quality], quality: Quality) -> F64 {
  rank = qualities.find(quality) else panic("a download has one of the session's qualities")
  lane_height - F64(rank + 1) * row_height(qualities)
}

pub fn row_guides(qualities: [Quality]) -> List<Guide> {
  qualities.map(it => Guide {
    label: it.name,
    y: row_top(qualities, it) + row_height(qualities) / 2.0,
  })
}

// A copy that another took the place of is a thin strip, so that both can be seen.
pub fn cells(
  accounts: [Account],
  qualities: [Quality],
  span: Span,
  is_wanted: fn(Fate) -> Bool,
) -> Text {
  height = row_height(qualities)
  var path = ""
  for account in accounts {
    for slice in account.slices {
      if slice.bytes == 0 or not is_wanted(slice.fate) { continue }
      top = row_top(qualities, account.download.quality)
      inset = if slice.fate is :replaced | :unfinished { 0.64 } else { 0.08 }
      path.add(box(span, slice.from, slice.to, top + height * inset, top + height * 0.92, gap: 1.0))
    }
  }

  path
}
