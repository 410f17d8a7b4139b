// Accounts for every byte that was downloaded. A piece's bytes are taken to be spread evenly over
// its length, so a piece that was half played is half watched.
import ./drops { Drops, are_drops_of, is_dropped }
import ./playback { Stretch, is_replay, stretch_at }
import ./session { Download, Film, Ms, Session }

// The last three are the ways of being discarded.
pub type Fate = watched | waiting | skipped | replaced | unfinished

pub fn Fate.is_discarded(self) -> Bool { self is :skipped | :replaced | :unfinished }

// A part of a download that has one fate, between two positions in the film.
pub data Slice { from: Ms, to: Ms, fate: Fate, bytes: Size }

pub data Account { download: Download, slices: List<Slice> }

pub data Ledger {
  watched: Int = 0,
  waiting: Int = 0,
  skipped: Int = 0,
  replaced: Int = 0,
  unfinished: Int = 0,
}

pub fn Ledger.discarded(self) -> Int { @skipped + @replaced + @unfinished }

pub fn Ledger.unwatched(self) -> Int {
  claim result == @waiting + @skipped + @replaced + @unfinished

  @discarded() + @waiting
}

pub fn Ledger.total(self) -> Int { @watched + @discarded() + @waiting }

spec fn total_of(accounts: [Account], fate: Fate) -> Int {
  accounts.sum(account => account.slices.sum(slice => if slice.fate == fate {
    slice.bytes
  } else {
    0
  }))
}

// Each slice's bytes are in the total for its fate.
pub spec fn is_sum_of(ledger: Ledger, accounts: [Account]) -> Bool {
  ledger.watched == total_of(accounts, :watched)
    and ledger.waiting == total_of(accounts, :waiting)
    and ledger.skipped == total_of(accounts, :skipped)
    and ledger.replaced == total_of(accounts, :replaced)
    and ledger.unfinished == total_of(accounts, :unfinished)
}

// What a session's bytes have come to by `clock`.
pub fn ledger_at(session: Session, drops: Drops, stretches: [Stretch], clock: Ms) -> Ledger {
  proved require are_drops_of(session, drops) and is_replay(session, stretches)
  claim is_sum_of(result, accounts_at(session, drops, stretches, clock))
  claim result.watched + result.discarded() + result.waiting
    == downloaded_by(session, clock).sum(download => download.bytes)
  claim if clock >= session.end {
    result.watched + result.discarded() + result.waiting
      == session.downloads().sum(download => download.bytes)
  }

  add_up(accounts_at(session, drops, stretches, clock))
}

pub fn add_up(accounts: [Account]) -> Ledger {
  claim result.total() == accounts.sum(account => account.slices.sum(slice => slice.bytes))
  claim is_sum_of(result, accounts)

  var ledger = Ledger {}
  for account in accounts {
    for slice in account.slices {
      match slice.fate {
        :watched => ledger.watched += slice.bytes
        :waiting => ledger.waiting += slice.bytes
        :skipped => ledger.skipped += slice.bytes
        :replaced => ledger.replaced += slice.bytes
        :unfinished => ledger.unfinished += slice.bytes
      }
    }
  }

  ledger
}

// A download that outlasts the session was still paid for, so it's counted at the end.
fn downloaded_by(session: Session, clock: Ms) -> List<Download> {
  claim result == session.downloads().filter(it => it.finished <= clock or clock >= session.end)

  if clock >= session.end { return session.downloads() }
  session.downloads().filter(download => download.finished <= clock)
}

// The slices cover the download's piece with no gap or overlap, and each has its share of the
// bytes.
spec fn is_evenly_cut(film: Film, download: Download, slices: [Slice]) -> Bool {
  start = download.piece * film.piece_length
  end = min(start + film.piece_length, film.length)
  start < end
    and slices.size > 0
    and slices[0].from == start
    and slices[slices.size - 1].to == end
    and (every i in 1..slices.size { slices[i].from == slices[i - 1].to })
    and (every slice in slices {
      slice.from < slice.to
        and slice.bytes
          == download.bytes * (slice.to - start) / (end - start)
            - download.bytes * (slice.from - start) / (end - start)
    })
}

// Before `clock`, the screen showed this position from this very download.
spec fn was_shown(stretches: [Stretch], clock: Int, download: Download, position: Int) -> Bool {
  any stretch in stretches {
    shows(stretch, clock, position) and stretch.screen == :playing(download)
  }
}

// The same, from any copy of the download's piece, or else in an earlier sitting.
spec fn was_seen(
  session: Session,
  stretches: [Stretch],
  clock: Int,
  download: Download,
  position: Int,
) -> Bool {
  position < session.start_position
    or any other in session.pieces[download.piece] { was_shown(stretches, clock, other, position) }
}

spec fn shows(stretch: Stretch, clock: Int, position: Int) -> Bool {
  stretch.from <= stretch.from + position - stretch.position < min(stretch.to, clock)
}

// What has become of the bytes that a download has for one millisecond of the film.
spec fn true_fate(
  session: Session,
  stretches: [Stretch],
  clock: Ms,
  download: Download,
  position: Int,
) -> Fate {
  now = stretch_at(stretches, clock)
  if was_shown(stretches, clock, download, position) {
    :watched
  } else if download.outcome != :arrived or download.finished > clock {
    :unfinished
  } else if session.newest_copy(download.piece, clock) != download {
    :replaced
  } else if not is_dropped(session, download, now.emptied_at)
      and position >= now.position_at(clock) {
    :waiting
  } else if was_seen(session, stretches, clock, download, position) {
    :replaced
  } else {
    :skipped
  }
}

pub fn accounts_at(
  session: Session,
  drops: Drops,
  stretches: [Stretch],
  clock: Ms,
) -> List<Account> {
  proved require are_drops_of(session, drops) and is_replay(session, stretches)
  claim result.map(account => account.download) == downloaded_by(session, clock)
  claim every account in result {
    is_evenly_cut(session.film, account.download, account.slices)
  }

  claim every account in result {
    every slice in account.slices {
      every position in slice.from..slice.to {
        slice.fate == true_fate(session, stretches, clock, account.download, position)
      }
    }
  }

  // The viewer's jumps are never said to have wasted a part of the film that the viewer saw.
  claim every account in result {
    every slice in account.slices {
      every position in slice.from..slice.to {
        slice.fate != :skipped
          or not was_seen(session, stretches, clock, account.download, position)
      }
    }
  }

  claim result.sum(account => account.slices.sum(slice => slice.bytes))
    == downloaded_by(session, clock).sum(download => download.bytes)

  played = played_by(stretches, clock)
  now = stretch_at(stretches, clock)
  newest = List.filled_by(session.pieces.size, piece => session.newest_copy(piece, clock))
  var accounts = List<Account>()
  for download in downloaded_by(session, clock) {
    is_kept = not drops.has_dropped_copy(session, download, now.emptied_at)
    standing = standing_of(download, newest[download.piece], is_kept, now, clock)
    seen: List<Range> = if standing is :held(_) | :dropped {
      seen_elsewhere(session, download, played)
    } else {
      []
    }

    slices = cut_up(session.film, download, played.get(download.line) else [], seen, standing)

    // No other download has this line, so what was played by that line was played from this one.
    proof is_known_by_line(session, stretches, download)
    prove every position: Ms {
      is_within(played.get(download.line) else [], position)
        == was_shown(stretches, clock, download, position)
    }

    // The same goes for each copy of its piece.
    prove every other in session.pieces[download.piece] {
      every position: Ms {
        is_within(played.get(other.line) else [], position)
          == was_shown(stretches, clock, other, position)
      }
    } by {
      is_known_by_line(session, stretches, other)
    }

    prove if standing is :held(_) | :dropped {
      every position: Ms {
        was_shown(stretches, clock, download, position)
          or is_within(seen, position) == was_seen(session, stretches, clock, download, position)
      }
    }

    prove every slice in slices {
      every position in slice.from..slice.to {
        slice.fate == true_fate(session, stretches, clock, download, position)
      }
    }

    accounts.push(Account { download, slices })
  }

  accounts
}

proof fn is_known_by_line(session: Session, stretches: [Stretch], download: Download) {
  require is_replay(session, stretches)
  require download.piece < session.pieces.size and session.pieces[download.piece].has(download)
  claim every stretch in stretches {
    if stretch.screen is :playing(shown) and shown.line == download.line { shown == download }
  }
}

data Range { from: Ms, to: Ms }

spec fn is_within(ranges: [Range], position: Int) -> Bool {
  any range in ranges { range.from <= position < range.to }
}

// The parts of the film that each download has shown by `clock`, by the download's line.
fn played_by(stretches: [Stretch], clock: Ms) -> Map<Int, List<Range>> {
  claim every line: Int {
    every position: Ms {
      is_within(result.get(line) else [], position) == any stretch in stretches {
        shows(stretch, clock, position)
          and stretch.screen is :playing(download)
          and download.line == line
      }
    }
  }

  var played = Map<Int, List<Range>>()
  for stretch in stretches {
    if stretch.from < clock and stretch.screen is :playing(download) {
      range = Range { from: stretch.position, to: stretch.position_at(min(stretch.to, clock)) }
      played.get_or_insert(download.line, []).push(range)
    }
  }

  played
}

// What the viewer saw in an earlier sitting, or from other copies of the download's piece.
fn seen_elsewhere(
  session: Session,
  download: Download,
  played: Map<Int, List<Range>>,
) -> List<Range> {
  claim every position: Ms {
    is_within(result, position)
      == (position < session.start_position or any other in session.pieces[download.piece] {
        other.line != download.line and is_within(played.get(other.line) else [], position)
      })
  }

  var ranges = List<Range>()
  if session.start_position > 0 { ranges.push(Range { from: 0, to: session.start_position }) }
  for other in session.pieces[download.piece] {
    if other.line != download.line { ranges.extend(played.get(other.line) else []) }
  }

  ranges
}

// Goes forward through the film, over ranges that may overlap. `reach` is the furthest end of those
// that have begun, which are the ones before `begun`.
type Sweep { ranges: List<Range>, at: Ms = 0, begun: Size = 0, reach: Ms = 0 }
  claim every later in 0..@ranges.size {
    every earlier in 0..later { @ranges[earlier].from <= @ranges[later].from }
  }
  claim @begun <= @ranges.size
    and (every range in @ranges[..@begun] { range.from <= @at and range.to <= @reach })
    and (@reach == 0 or any range in @ranges[..@begun] { range.to == @reach })

fn Sweep.new(ranges: [Range]) -> Sweep {
  claim result.at == 0
  claim every position: Ms {
    is_within(result.ranges, position) == is_within(ranges, position)
  }

  Sweep { ranges: ranges.sorted_by(range => range.from) }
}

// Whether `from` is within a range, and a position up to which that stays so.
fn Sweep.run_from(edit self, from: Ms, limit: Ms) -> (Bool, Ms) {
  proved require @at <= from < limit
  claim @ranges == old @ranges and @at == from and from < result.1 <= limit
  claim every position in from..result.1 { is_within(@ranges, position) == result.0 }

  @at = from
  while @ranges.get(@begun) is some(range) and range.from <= from {
    @reach = max(@reach, range.to)
    @begun += 1
  }

  if from < @reach { return (true, min(@reach, limit)) }
  (false, min(@ranges.get(@begun)?.from else limit, limit))
}

// Where a download stands with the player, which settles the fate of whatever wasn't watched.
type Standing = held(playhead: Ms) | dropped | replaced | unfinished

fn standing_of(
  download: Download,
  newest: Download?,
  is_kept: Bool,
  now: Stretch,
  clock: Ms,
) -> Standing {
  if download.outcome != :arrived or download.finished > clock { return :unfinished }
  if newest != download { return :replaced }
  if is_kept { :held(now.position_at(clock)) } else { :dropped }
}

spec fn unwatched_fate(standing: Standing, seen: [Range], position: Int) -> Fate {
  match standing {
    :held(playhead) if playhead <= position => :waiting
    :held(_) | :dropped => if is_within(seen, position) { :replaced } else { :skipped }
    :replaced => :replaced
    :unfinished => :unfinished
  }
}

// `played` was shown from this download, and `seen` from other copies or in an earlier sitting.
fn cut_up(
  film: Film,
  download: Download,
  played: [Range],
  seen: [Range],
  standing: Standing,
) -> List<Slice> {
  claim result.sum(slice => slice.bytes) == download.bytes
  claim is_evenly_cut(film, download, result)

  // What was shown is never called waste, and what wasn't is never called watched.
  claim every slice in result {
    every position in slice.from..slice.to {
      (slice.fate == :watched) == (any range in played { range.from <= position < range.to })
    }
  }

  // Of the rest, nothing is waiting unless the player holds it ahead of the playhead.
  claim every slice in result {
    every position in slice.from..slice.to {
      slice.fate == :watched or slice.fate == unwatched_fate(standing, seen, position)
    }
  }

  (start, end) = (film.start_of(download.piece), film.end_of(download.piece))
  if start >= end { panic("a download is of a piece of the film") }

  var own = Sweep(played), others = Sweep(seen)
  var slices = List<Slice>(), from = start, bytes_before = 0
  while from < end {
    invariant start <= from <= end and slices.sum(slice => slice.bytes) == bytes_before
    invariant bytes_before == download.bytes * (from - start) / (end - start)
    invariant if slices.is_empty() {
      from == start
    } else {
      slices[0].from == start and slices[slices.size - 1].to == from
    }

    (is_watched, until) = own.run_from(from, end)
    (fate, to) = if is_watched {
      (Fate.watched, until)
    } else {
      unwatched_part(standing, edit others, from, until)
    }

    // Rounding each running total, and not each slice, loses no byte.
    bytes_by_end = download.bytes * (to - start) / (end - start)
    slices.push(Slice { from, to, fate, bytes: bytes_by_end - bytes_before })
    (from, bytes_before) = (to, bytes_by_end)
  }

  slices
}

// The fate of a part that wasn't watched, and how far that fate goes.
fn unwatched_part(standing: Standing, edit seen: Sweep, from: Ms, to: Ms) -> (Fate, Ms) {
  proved require seen.at <= from < to

  passed_until = match standing {
    :held(playhead) if playhead <= from => return (:waiting, to)
    :held(playhead) => min(playhead, to)
    :dropped => to
    :replaced => return (:replaced, to)
    :unfinished => return (:unfinished, to)
  }

  (is_seen, until) = seen.run_from(from, passed_until)
  (if is_seen { :replaced } else { :skipped }, until)
}
