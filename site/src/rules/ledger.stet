// Accounts for every byte that was downloaded. A piece's bytes are taken to be spread evenly over
// its length, so a piece that was half played is half watched.
import ./playback { Stretch, stretch_at }
import ./session { Download, Film, Ms, Session }

// The last three are the ways of being discarded.
pub type Fate = watched | waiting | skipped | replaced | unfinished

pub fn Fate.is_discarded(self) -> Bool { self is :skipped | :replaced | :unfinished }

// A part of a download that has one fate, between two positions in the film.
pub data Slice { from: Ms, to: Ms, fate: Fate, bytes: Size }

pub data Account { download: Download, slices: List<Slice> }

pub data Ledger {
  watched: Int = 0,
  waiting: Int = 0,
  skipped: Int = 0,
  replaced: Int = 0,
  unfinished: Int = 0,
}

pub fn Ledger.discarded(self) -> Int { @skipped + @replaced + @unfinished }

pub fn Ledger.unwatched(self) -> Int { @discarded() + @waiting }

pub fn Ledger.total(self) -> Int { @watched + @discarded() + @waiting }

// What a session's bytes have come to by `clock`.
pub fn ledger_at(session: Session, stretches: [Stretch], clock: Ms) -> Ledger {
  claim result.watched + result.discarded() + result.waiting
    == downloaded_by(session, clock).sum(download => download.bytes)
  claim if clock >= session.end {
    result.watched + result.discarded() + result.waiting
      == session.downloads().sum(download => download.bytes)
  }

  add_up(accounts_at(session, stretches, clock))
}

pub fn add_up(accounts: [Account]) -> Ledger {
  claim result.total() == accounts.sum(account => account.slices.sum(slice => slice.bytes))
  claim result.watched
    == accounts.sum(account => account.slices.sum(slice => if slice.fate == :watched {
      slice.bytes
    } else {
      0
    }))

  var ledger = Ledger {}
  for account in accounts {
    for slice in account.slices {
      match slice.fate {
        :watched => ledger.watched += slice.bytes
        :waiting => ledger.waiting += slice.bytes
        :skipped => ledger.skipped += slice.bytes
        :replaced => ledger.replaced += slice.bytes
        :unfinished => ledger.unfinished += slice.bytes
      }
    }
  }

  ledger
}

// A download that outlasts the session was still paid for, so it's counted at the end.
fn downloaded_by(session: Session, clock: Ms) -> List<Download> {
  if clock >= session.end { return session.downloads() }
  session.downloads().filter(download => download.finished <= clock)
}

pub fn accounts_at(session: Session, stretches: [Stretch], clock: Ms) -> List<Account> {
  claim result.sum(account => account.slices.sum(slice => slice.bytes))
    == downloaded_by(session, clock).sum(download => download.bytes)

  played = played_by(stretches, clock)
  now = stretch_at(stretches, clock)
  newest = List.filled_by(session.pieces.size, piece => session.held_copy(piece, 0, clock))
  var accounts = List<Account>()
  for download in downloaded_by(session, clock) {
    standing = standing_of(download, newest[download.piece], now, clock)
    slices = cut_up(session.film, download, played.get(download.line) else [], standing)
    accounts.push(Account { download, slices })
  }

  accounts
}

data Range { from: Ms, to: Ms }

// The parts of the film that each download has shown by `clock`, by the download's line.
fn played_by(stretches: [Stretch], clock: Ms) -> Map<Int, List<Range>> {
  var played = Map<Int, List<Range>>()
  for stretch in stretches {
    if stretch.from < clock and stretch.screen is :playing(download) {
      range = Range { from: stretch.position, to: stretch.position_at(min(stretch.to, clock)) }
      played.get_or_insert(download.line, []).push(range)
    }
  }

  played
}

// Where a download stands with the player, which settles the fate of whatever wasn't watched.
type Standing = held(playhead: Ms) | dropped | replaced | unfinished

fn standing_of(download: Download, newest: Download?, now: Stretch, clock: Ms) -> Standing {
  if download.outcome != :arrived or download.finished > clock { return :unfinished }
  if newest != download { return :replaced }
  if download.finished <= now.emptied_at { :dropped } else { :held(now.position_at(clock)) }
}

fn cut_up(film: Film, download: Download, played: [Range], standing: Standing) -> List<Slice> {
  claim result.sum(slice => slice.bytes) == download.bytes

  // What was shown is never called waste, and what wasn't is never called watched.
  claim every slice in result {
    every position in slice.from..slice.to {
      (slice.fate == :watched) == (any range in played { range.from <= position < range.to })
    }
  }

  // Nothing is waiting unless the player holds it ahead of the playhead.
  claim every slice in result {
    if slice.fate == :waiting { standing is :held(playhead) and playhead <= slice.from }
  }

  (start, end) = (film.start_of(download.piece), film.end_of(download.piece))
  if start >= end { panic("a download is of a piece of the film") }

  // `reach` is the furthest end of the ranges that have begun, which are those before `begun`.
  ranges = played.sorted_by(range => range.from)
  var slices = List<Slice>(), from = start, bytes_before = 0, begun = 0, reach = start
  while from < end {
    invariant start <= from <= end and slices.sum(slice => slice.bytes) == bytes_before

    while ranges.get(begun) is some(range) and range.from <= from {
      reach = max(reach, range.to)
      begun += 1
    }

    (fate, to) = if from < reach {
      (Fate.watched, min(reach, end))
    } else {
      unwatched_part(standing, from, min(ranges.get(begun)?.from else end, end))
    }

    // Rounding each running total, and not each slice, loses no byte.
    bytes_by_end = download.bytes * (to - start) / (end - start)
    slices.push(Slice { from, to, fate, bytes: bytes_by_end - bytes_before })
    (from, bytes_before) = (to, bytes_by_end)
  }

  slices
}

// The fate of a part that wasn't watched, and how far that fate goes.
fn unwatched_part(standing: Standing, from: Ms, to: Ms) -> (Fate, Ms) {
  match standing {
    :held(playhead) if playhead <= from => (:waiting, to)
    :held(playhead) => (:skipped, min(playhead, to))
    :dropped => (:skipped, to)
    :replaced => (:replaced, to)
    :unfinished => (:unfinished, to)
  }
}
