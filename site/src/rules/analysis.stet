// All that the page shows about a session, worked out once when it's opened.
import ./find_freezes { find_freezes }
import ./first_wait { first_picture }
import ./drops { Drops, are_drops_of, find_drops }
import ./ledger { Account, Ledger }
import ./lost_rows { find_lost_row }
import ./playback { Stretch, is_replay }
import ./reserve { Level }
import ./session { Ms, Session }
import ./freeze { Cause, Freeze }

pub type Analysis {
  pub readonly session: Session,
  pub readonly drops: Drops,
  pub readonly stretches: List<Stretch>,
  pub readonly levels: List<Level>,
  pub readonly freezes: List<Freeze>,
  pub readonly accounts: List<Account>,
  pub readonly ledger: Ledger,
  pub readonly lost_row: Size?,  // The log seems to have lost this piece's row.
}
  claim are_drops_of(@session, @drops) and is_replay(@session, @stretches)

pub fn analyze(session: Session) -> Analysis {
  claim result.session == session and result.stretches == playback.replay(session)
  claim result.freezes == find_freezes(session, result.stretches)
  claim result.accounts == ledger.accounts_at(session, result.drops, result.stretches, session.end)
  claim result.ledger == ledger.ledger_at(session, result.drops, result.stretches, session.end)
  claim result.lost_row == find_lost_row(session, result.stretches)

  drops = find_drops(session)
  stretches = playback.replay(session)
  Analysis {
    session,
    drops,
    stretches,
    levels: reserve.reserve_levels(session, drops, stretches),
    freezes: find_freezes(session, stretches),
    accounts: ledger.accounts_at(session, drops, stretches, session.end),
    ledger: ledger.ledger_at(session, drops, stretches, session.end),
    lost_row: find_lost_row(session, stretches),
  }
}

pub fn Analysis.ledger_at(self, clock: Ms) -> Ledger {
  claim ledger.is_sum_of(result, ledger.accounts_at(@session, @drops, @stretches, clock))

  ledger.ledger_at(@session, @drops, @stretches, clock)
}

pub fn Analysis.reserve_at(self, clock: Ms) -> Int {
  reserve.reserve_at(@session, @drops, playback.stretch_at(@stretches, clock), clock)
}

pub fn Analysis.frozen_time(self) -> Int { @freezes.sum(freeze => freeze.duration()) }

pub data Share { key cause: Cause, count: Int, time: Int }

pub fn Analysis.shares(self) -> List<Share> {
  Cause.all.map(cause => {
    freezes = @freezes.filter(freeze => freeze.reason.cause() == cause)
    Share { cause, count: freezes.size, time: freezes.sum(freeze => freeze.duration()) }
  })
}

// How long the viewer waited for the first picture, leaving out any time spent paused.
pub fn Analysis.wait_to_start(self) -> Int? { @stalled_before(try first_picture(@stretches)) }

pub fn Analysis.stalled_before(self, clock: Ms) -> Int {
  @stretches
    .filter(it => it.from < clock and it.screen == :stalled)
    .sum(it => Int(min(it.to, clock) - it.from))
}

pub fn Analysis.longest_freeze(self) -> Int? {
  longest = try @freezes.map(freeze => freeze.duration()).max()
  @freezes.find_where(freeze => freeze.duration() == longest).map(index => Int(index))
}

// The session's very end belongs to the freeze that it cut short.
pub fn Analysis.freeze_at(self, clock: Ms) -> Int? {
  instant = min(clock, @session.end - 1)
  @freezes.find_where(freeze => freeze.from <= instant < freeze.to).map(index => Int(index))
}

// The picture is frozen, with some reserve.
pub fn Analysis.is_refilling_at(self, clock: Ms) -> Bool {
  index = @freeze_at(clock) else return false
  @freezes[index].refills_from(@session.film) is some(from) and from <= clock
}
