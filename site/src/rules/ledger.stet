// Accounts for every byte that was downloaded. A piece's bytes are taken to be spread evenly over
// its length, so a piece that was half played is half watched.
import ./playback { Stretch, stretch_at }
import ./session { Download, Film, Ms, Session }

// The last three are the ways of being discarded.
pub type Fate = watched | waiting | skipped | replaced | unfinished

pub fn Fate.is_discarded(self) -> Bool { self is :skipped | :replaced | :unfinished }

// A part of a download that has one fate, between two positions in the film.
pub data Slice { from: Ms, to: Ms, fate: Fate, bytes: Size }

pub data Account { download: Download, slices: List<Slice> }

pub data Ledger {
  watched: Int = 0,
  waiting: Int = 0,
  skipped: Int = 0,
  replaced: Int = 0,
  unfinished: Int = 0,
}

pub fn Ledger.discarded(self) -> Int { @skipped + @replaced + @unfinished }

pub fn Ledger.unwatched(self) -> Int { @discarded() + @waiting }

pub fn Ledger.total(self) -> Int { @watched + @discarded() + @waiting }

// What a session's bytes have come to by `clock`.
pub fn ledger_at(session: Session, stretches: [Stretch], clock: Ms) -> Ledger {
  claim result.watched + result.discarded() + result.waiting
    == downloaded_by(session, clock).sum(download => download.bytes)
  claim if clock >= session.end {
    result.watched + result.discarded() + result.waiting
      == session.downloads().sum(download => download.bytes)
  }

  add_up(accounts_at(session, stretches, clock))
}

pub fn add_up(accounts: [Account]) -> Ledger {
  claim result.total() == accounts.sum(account => account.slices.sum(slice => slice.bytes))
  claim result.watched
    == accounts.sum(account => account.slices.sum(slice => if slice.fate == :watched {
      slice.bytes
    } else {
      0
    }))

  var ledger = Ledger {}
  for account in accounts {
    for slice in account.slices {
      match slice.fate {
        :watched => ledger.watched += slice.bytes
        :waiting => ledger.waiting += slice.bytes
        :skipped => ledger.skipped += slice.bytes
        :replaced => ledger.replaced += slice.bytes
        :unfinished => ledger.unfinished += slice.bytes
      }
    }
  }

  ledger
}

// A download that outlasts the session was still paid for, so it's counted at the end.
fn downloaded_by(session: Session, clock: Ms) -> List<Download> {
  if clock >= session.end { return session.downloads() }
  session.downloads().filter(download => download.finished <= clock)
}

pub fn accounts_at(session: Session, stretches: [Stretch], clock: Ms) -> List<Account> {
  claim result.sum(account => account.slices.sum(slice => slice.bytes))
    == downloaded_by(session, clock).sum(download => download.bytes)

  played = played_by(stretches, clock)
  now = stretch_at(stretches, clock)
  var accounts = List<Account>()
  for download in downloaded_by(session, clock) {
    standing = standing_of(session, download, now, clock)
    slices = cut_up(session.film, download, played.get(download.line) else [], standing)
    accounts.push(Account { download, slices })
  }

  accounts
}

data Range { from: Ms, to: Ms }

// The parts of the film that each download has shown by `clock`, by the download's line.
fn played_by(stretches: [Stretch], clock: Ms) -> Map<Int, List<Range>> {
  var played = Map<Int, List<Range>>()
  for stretch in stretches {
    if stretch.from < clock and stretch.screen is :playing(download) {
      range = Range { from: stretch.position, to: stretch.position_at(min(stretch.to, clock)) }
      played.get_or_insert(download.line, []).push(range)
    }
  }

  played
}

// Where a download stands with the player, which settles the fate of whatever wasn't watched.
type Standing = held(playhead: Ms) | dropped | replaced | unfinished

fn standing_of(session: Session, download: Download, now: Stretch, clock: Ms) -> Standing {
  if download.outcome != :arrived or download.finished > clock { return :unfinished }
  if session.held_copy(download.piece, 0, clock) != download { return :replaced }
  if download.finished <= now.emptied_at { :dropped } else { :held(now.position_at(clock)) }
}

fn cut_up(film: Film, download: Download, played: [Range], standing: Standing) -> List<Slice> {
  claim result.sum(slice => slice.bytes) == download.bytes

  // What was shown is never called waste, and what wasn't is never called watched.
  claim every slice in result {
    every position in slice.from..slice.to {
      (slice.fate == :watched) == (any range in played { range.from <= position < range.to })
    }
  }

  // Nothing is waiting unless the player holds it ahead of the playhead.
  claim every slice in result {
    if slice.fate == :waiting { standing is :held(playhead) and playhead <= slice.from }
  }

  (start, end) = (film.start_of(download.piece), film.end_of(download.piece))
  if start >= end { panic("a download is of a piece of the film") }

  var slices = List<Slice>(), from = start, bytes_before = 0
  while from < end {
    invariant start <= from <= end and slices.sum(slice => slice.bytes) == bytes_before

    // Rounding each running total, and not each slice, loses no byte.
    to = next_edge(played, standing, from, end)
    bytes_by_end = download.bytes * (to - start) / (end - start)
    slices.push(Slice {
      from,
      to,
      fate: fate_at(played, standing, from),
      bytes: bytes_by_end - bytes_before,
    })

    (from, bytes_before) = (to, bytes_by_end)
  }

  slices
}

// The next position at which the fate may change.
fn next_edge(played: [Range], standing: Standing, after: Ms, end: Ms) -> Ms {
  proved require after < end
  claim after < result <= end
  claim every range in played {
    not (after < range.from < result) and not (after < range.to < result)
  }

  var edge = end
  if standing is :held(playhead) and after < playhead < edge { edge = playhead }
  for range in played {
    if after < range.from < edge { edge = range.from }
    if after < range.to < edge { edge = range.to }
  }

  edge
}

fn fate_at(played: [Range], standing: Standing, position: Ms) -> Fate {
  if played.any(range => range.from <= position < range.to) { return :watched }
  match standing {
    :held(playhead) if playhead <= position => :waiting
    :held(_) | :dropped => :skipped
    :replaced => :replaced
    :unfinished => :unfinished
  }
}
