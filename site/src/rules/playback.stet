// Rebuilds what was on the screen, from when the pieces arrived and what the viewer pressed.
import ./drops { Drops, are_drops_of, find_drops, is_held, passes_over }
import ./emptying { empties_player }
import ./same_moment { precedes_jump }
import ./session {
  Control, Download, Film, Ms, Press, Session, has_arrived, is_left_paused, is_newest, is_paused_at,
}
import ./waiting { amount_needed, begins_with_jump, holds, holds_enough, is_missing, waits_by_rule }

part proofs/playback

pub type Screen = playing(Download) | paused | stalled | over

// Continuing part-way through counts as a jump from 0:00, though the viewer made none.
pub data Jump { at: Ms, from: Ms, to: Ms, is_continuing: Bool = false }

// When the viewer last made a new jump. Until they make one, it's the session's start.
pub fn last_jump_or_start(last_jump: Jump?) -> Ms {
  claim result == last_jump_time(last_jump)

  last_jump?.at else 0
}

// The same, for the claims.
pub spec fn last_jump_time(last_jump: Jump?) -> Int {
  if last_jump is some(jump) { jump.at } else { 0 }
}

// A stretch of clock time in which the screen does one thing, within one piece of the film.
pub data Stretch {
  from: Ms,
  to: Ms,
  position: Ms,  // This is the playhead at `from`.
  screen: Screen,
  emptied_at: Ms,
  last_jump: Jump?,
  awaited: Size?,  // This is the missing piece at `from`, if the player is waiting, paused or not.
} where from < to

pub fn Stretch.position_at(self, clock: Ms) -> Int {
  // The claims below rely on this: the film runs at the clock's speed, and only while it plays.
  claim result - @position == if @screen is :playing(_) { clock - @from } else { 0 }

  if @screen is :playing(_) { @position + clock - @from } else { @position }
}

type Player {
  clock: Ms = 0,
  position: Ms = 0,
  is_paused: Bool = false,
  emptied_at: Ms = 0,
  last_jump: Jump? = none,
  awaited: Size? = none,
}

// At every instant of the stretch, the frame that's showing is in a piece that has arrived.
spec fn plays_only_what_arrived(session: Session, stretch: Stretch) -> Bool {
  stretch.screen is not :playing(_)
    or (every clock in stretch.from..stretch.to {
      position = stretch.position + clock - stretch.from
      position < session.film.length
        and has_arrived(session, position / session.film.piece_length, clock)
    })
}

// No stall is made up. It's for the playhead's piece, or one that begins less than an amount ahead.
// If that had arrived, a jump has since emptied the player, which didn't then pass over that piece.
spec fn stalls_only_without_piece(session: Session, stretch: Stretch) -> Bool {
  playhead = stretch.position / session.film.piece_length
  ahead = max(session.amounts.to_start, session.amounts.to_refill)
  if stretch.screen == :stalled {
    stretch.position < session.film.length
      and stretch.awaited is some(piece)
      and playhead <= piece < session.pieces.size
      and (piece == playhead or piece * session.film.piece_length < stretch.position + ahead)
      and (every download in session.pieces[piece] {
        download.outcome != :arrived
          or download.finished >= stretch.to
          or (any i, press in session.presses {
            precedes_jump(download, press.at)
              and press.at <= stretch.emptied_at
              and empties_player(session, i)
              and not passes_over(session, i, piece)
          })
      })
  } else {
    true
  }
}

// A stall is for a piece of the film. With both amounts 0, that's always the playhead's own.
pub spec fn awaits_a_piece(session: Session, stretch: Stretch) -> Bool {
  stretch.screen != :stalled
    or (stretch.awaited is some(piece)
      and piece < session.pieces.size
      and (piece == stretch.position / session.film.piece_length or not session.amounts.are_zero()))
}

spec fn lands(session: Session, press: Press, clock: Int, position: Int) -> Bool {
  press.at == clock and press.control is :jump(to) and position == min(to, session.film.length)
}

spec fn jumped_there(session: Session, clock: Int, position: Int) -> Bool {
  any press in session.presses { lands(session, press, clock, position) }
}

// At every instant, the film plays unless it's over, it's paused, or the player is waiting and
// doesn't yet hold enough. And what plays is the newest copy of its piece.
spec fn plays_when_it_can(session: Session, stretch: Stretch) -> Bool {
  every clock in stretch.from..stretch.to {
    position = stretch.position
      + if stretch.screen is :playing(_) { clock - stretch.from } else { 0 }
    piece = position / session.film.piece_length
    if position >= session.film.length {
      stretch.screen == :over
    } else if is_paused_at(session.presses, clock) {
      stretch.screen == :paused
    } else if stretch.screen is :playing(download) {
      stretch.awaited is none
        and is_newest(session.pieces[piece], download, clock)
        and is_held(session, download, stretch.emptied_at, clock)
    } else {
      stretch.screen == :stalled
        and stretch.awaited is some(missing)
        and is_missing(session, position, stretch.emptied_at, clock, missing)
        and not holds_enough(session, stretch, clock)
    }
  }
}

// The player was last emptied by the latest jump that does that, if there has been one.
spec fn was_last_emptied(session: Session, stretch: Stretch) -> Bool {
  (stretch.emptied_at == 0
      or (any i, press in session.presses {
        empties_player(session, i) and press.at == stretch.emptied_at and press.at <= stretch.from
      }))
    and (every i, press in session.presses {
      if empties_player(session, i) and press.at < stretch.to { press.at <= stretch.emptied_at }
    })
}

// No jump cuts a stretch short. The latest before it's over is its `last_jump`, unless that only
// repeated the one before, and either way it puts the playhead where it was aimed.
spec fn knows_last_jump(session: Session, stretch: Stretch) -> Bool {
  every i, press in session.presses {
    if press.control is :jump(to) and press.at < stretch.to {
      stretch.last_jump is some(jump)
        and max(press.at, jump.at) <= stretch.from
        and stretch.emptied_at <= jump.at
        and (jump.to == min(to, session.film.length)
            and (press.at < stretch.from or stretch.position == jump.to)
          or (any later in i + 1..session.presses.size {
            session.presses[later].control is :jump(_) and session.presses[later].at < stretch.to
          }))
    }
  }
}

// The stretch goes on from where the playhead was left, unless a jump has just taken it from there.
spec fn goes_on(session: Session, position: Int, last_jump: Jump?, stretch: Stretch) -> Bool {
  if stretch.last_jump is some(jump) and jump.at == stretch.from and not jump.is_continuing {
    stretch.position == jump.to
      and jumped_there(session, jump.at, jump.to)
      and (jump.from == position or jumped_on(session, jump))
  } else {
    stretch.position == position and stretch.last_jump == last_jump
  }
}

// The jump set off from where another one, in the same millisecond, had landed.
spec fn jumped_on(session: Session, jump: Jump) -> Bool {
  any later, press in session.presses {
    lands(session, press, jump.at, jump.to)
      and (any earlier in 0..later { lands(session, session.presses[earlier], jump.at, jump.from) })
  }
}

// Before any press, a viewer who continues is taken to have jumped there from 0:00.
spec fn continuing_jump(session: Session) -> Jump? {
  if session.start_position == 0 { return none }
  Jump { at: 0, from: 0, to: session.start_position, is_continuing: true }
}

// A jump is called the viewer's only if they made it. Until then, the last can only be continuing.
pub spec fn is_true_jump(session: Session, last_jump: Jump?) -> Bool {
  if last_jump is some(jump) and not jump.is_continuing {
    jumped_there(session, jump.at, jump.to)
  } else {
    last_jump == continuing_jump(session)
  }
}

// The stretches are in order, and each goes on from the one before.
pub spec fn is_continuous(session: Session, stretches: [Stretch]) -> Bool {
  stretches.size > 0
    and stretches[0].from == 0
    and goes_on(session, session.start_position, continuing_jump(session), stretches[0])
    and (every i in 1..stretches.size {
      before = stretches[i - 1]
      stretches[i].from == before.to
        and goes_on(session, before.position_at(before.to), before.last_jump, stretches[i])
    })
    and (every stretch in stretches {
      last_jump_time(stretch.last_jump) <= stretch.from and stretch.to <= session.end
    })
    and is_in_sequence(stretches)
}

spec fn is_in_sequence(stretches: [Stretch]) -> Bool {
  every later in 0..stretches.size {
    every earlier in 0..later { stretches[earlier].to <= stretches[later].from }
  }
}

// All that the rest of the rules rely on.
pub spec fn is_replay(session: Session, stretches: [Stretch]) -> Bool {
  is_continuous(session, stretches)
    and stretches[stretches.size - 1].to == session.end
    and (every stretch in stretches {
      plays_when_it_can(session, stretch)
        and was_last_emptied(session, stretch)
        and knows_last_jump(session, stretch)
        and is_true_jump(session, stretch.last_jump)
        and awaits_a_piece(session, stretch)
    })
}

pub fn replay(session: Session) -> List<Stretch> {
  claim every stretch in result { plays_only_what_arrived(session, stretch) }
  claim every stretch in result { stalls_only_without_piece(session, stretch) }
  claim every stretch in result { plays_when_it_can(session, stretch) }

  // The player waits just when the rule says.
  claim every i, stretch in result {
    waits_by_rule(session, i > 0 and result[i - 1].awaited is not none, stretch)
  }

  // The film never begins to wait for a piece that the player holds, however quickly it came.
  claim every i, stretch in result {
    if stretch.awaited is some(piece) {
      not holds(session, piece, stretch.emptied_at, stretch.from)
        and (piece == stretch.position / session.film.piece_length
          or (i > 0 and result[i - 1].awaited is not none and not begins_with_jump(stretch)))
    }
  }

  // Unless the viewer pauses or jumps, a waiting film goes on just when the player holds enough.
  claim every i in 1..result.size {
    if result[i - 1].screen == :stalled
        and result[i].screen != :paused
        and not begins_with_jump(result[i]) {
      (result[i].screen is :playing(_)) == holds_enough(session, result[i], result[i].from)
    }
  }

  claim every stretch in result { awaits_a_piece(session, stretch) }

  // Only a jump ever empties the player, and the log says which do.
  claim every stretch in result { was_last_emptied(session, stretch) }

  // The stretches cover the session, with no gap or overlap.
  claim result.size > 0 and result[0].from == 0 and result[result.size - 1].to == session.end
  claim every i in 1..result.size { result[i].from == result[i - 1].to }

  // Apart from playing, only the viewer's jumps move the playhead.
  claim result[0].position == session.start_position or jumped_there(session, 0, result[0].position)
  claim every i in 1..result.size {
    result[i].position == result[i - 1].position_at(result[i - 1].to)
      or jumped_there(session, result[i].from, result[i].position)
  }

  // And every one of those jumps does move it.
  claim every stretch in result { knows_last_jump(session, stretch) }
  claim is_continuous(session, result)

  // The first picture is the one at the start's position, unless the viewer jumps first.
  claim every i, stretch in result {
    stretch.position == session.start_position
      or (any earlier in 0..i { result[earlier].screen is :playing(_) })
      or (any press in session.presses { press.control is :jump(_) and press.at <= stretch.from })
  }

  // Continuing counts as a jump from 0:00, but never as the viewer's own. A start at 0 is no jump.
  claim every stretch in result { is_true_jump(session, stretch.last_jump) }

  // The claims above are about calls that return, and every call does.
  claim never panics
  claim terminates

  drops = find_drops(session)
  var player = Player(session.start_position), stretches = List<Stretch>(), pressed = 0
  while player.clock < session.end {
    invariant 0 <= pressed <= session.presses.size
    invariant every i in 0..pressed { session.presses[i].at <= player.clock }
    invariant every i in pressed..session.presses.size { session.presses[i].at >= player.clock }
    invariant player.is_paused == is_left_paused(session.presses, pressed)
    invariant player.knows_emptyings(session, pressed) and player.knows_jumps(session, pressed)
    invariant player.goes_on_from(session, pressed, stretches)
    invariant player.knows_awaited(session) and player.waits_on_from(stretches)
    invariant every i, stretch in stretches {
      waits_by_rule(session, i > 0 and stretches[i - 1].awaited is not none, stretch)
    }

    invariant every earlier in stretches { earlier.to <= player.clock }
    invariant if stretches.is_empty() {
      player.clock == 0
    } else {
      is_continuous(session, stretches) and stretches[stretches.size - 1].to == player.clock
    }

    next_press = session.presses.get(pressed)?.at else session.end
    if next_press <= player.clock {
      player.obey(session.film, session.presses[pressed].control, drops.is_emptying(pressed))
      pressed += 1
    } else {
      stretch = player.next_stretch(session, drops, min(next_press, session.end))

      // No press comes during the stretch, so the player knows of every emptying before its end.
      prove was_last_emptied(session, stretch)
      player.position = stretch.position_at(stretch.to)
      player.clock = stretch.to
      player.awaited = stretch.awaited
      stretches.push(stretch)
    }
  }

  stretches
}

fn Player.new(position: Ms) -> Player {
  if position == 0 { return Player {} }
  Player { position, last_jump: Jump { at: 0, from: 0, to: position, is_continuing: true } }
}

fn Player.obey(edit self, film: Film, control: Control, is_emptying: Bool) {
  match control {
    :pause => @is_paused = true
    :resume => @is_paused = false
    :jump(to) => {
      jump = Jump { at: @clock, from: @position, to: min(to, film.length) }
      if is_emptying { @emptied_at = @clock }
      if not @is_repeat(jump) {
        @last_jump = jump
        @awaited = none
      }

      @position = jump.to
    }
  }
}

// A second tap on the same spot changes nothing, unless the player has been emptied since the
// first.
fn Player.is_repeat(self, jump: Jump) -> Bool {
  @last_jump is some(last) and last.to == jump.from == jump.to and last.at >= @emptied_at
}

// What the screen does from now until something changes, or until `limit` if that comes first.
fn Player.next_stretch(self, session: Session, drops: Drops, limit: Ms) -> Stretch {
  proved require are_drops_of(session, drops) and @clock < limit
  proved require every clock in @clock..limit { is_paused_at(session.presses, clock) == @is_paused }
  proved require @knows_awaited(session)
  proved require @awaited is none or @last_jump?.at != @clock
  claim plays_when_it_can(session, result) and awaits_a_piece(session, result)
  claim waits_by_rule(session, @awaited is not none, result)
  claim if result.awaited is some(missing) {
    result.screen is not :playing(_)
      and is_missing(session, @position, @emptied_at, @clock, missing)
  }

  claim result.from == @clock and result.to <= limit and result.position == @position
  claim result.emptied_at == @emptied_at and result.last_jump == @last_jump
  claim plays_only_what_arrived(session, result) and stalls_only_without_piece(session, result)

  if @position >= session.film.length { return @showing(:over, limit, none) }

  piece = session.film.piece_at(@position)
  held =
    drops.held_copy(session, piece, @emptied_at, @clock) else return @waiting(session, piece, limit)
  if @still_awaited(session, drops) is some(missing) { return @waiting(session, missing, limit) }
  if @is_paused { return @showing(:paused, limit, none) }

  until = next_arrival(session.pieces[piece], @clock, limit)
  @showing(:playing(held), min(until, @clock + session.film.end_of(piece) - @position), none)
}

// What a waiting player still lacks, once it holds the playhead's piece. The search goes on from
// the piece that was last awaited, so that no press has the reserve counted again.
fn Player.still_awaited(self, session: Session, drops: Drops) -> Size? {
  proved require are_drops_of(session, drops) and @knows_awaited(session)
  spec playhead = @position / session.film.piece_length
  spec enough = @position + amount_needed(session, @position, @last_jump)
  claim if result is some(missing) {
    @awaited is not none
      and playhead < missing < session.pieces.size
      and missing * session.film.piece_length < enough
      and not holds(session, missing, @emptied_at, @clock)
  }

  claim if @awaited is not none {
    every piece in playhead + 1..(result else session.pieces.size) {
      holds(session, piece, @emptied_at, @clock)
        or (result is none and piece * session.film.piece_length >= enough)
    }
  }

  var piece = max(try @awaited, session.film.piece_at(@position) + 1)
  has_moved = @position != (@last_jump?.to else 0)
  amount = if has_moved { session.amounts.to_refill } else { session.amounts.to_start }
  while piece < session.pieces.size and session.film.start_of(piece) < @position + amount {
    if drops.held_copy(session, piece, @emptied_at, @clock) is none { return piece }
    piece += 1
  }

  none
}

fn Player.waiting(self, session: Session, missing: Size, limit: Ms) -> Stretch {
  if @is_paused { return @showing(:paused, limit, missing) }
  @showing(:stalled, next_arrival(session.pieces[missing], @clock, limit), missing)
}

fn Player.showing(self, screen: Screen, until: Ms, awaited: Size?) -> Stretch {
  Stretch {
    from: @clock,
    to: until,
    position: @position,
    screen,
    emptied_at: @emptied_at,
    last_jump: @last_jump,
    awaited,
  }
}

fn next_arrival(downloads: [Download], after: Ms, limit: Ms) -> Ms {
  claim (after < limit) == (after < result) and result <= limit
  claim every download in downloads {
    download.outcome != :arrived or not (after < download.finished < result)
  }

  var earliest = limit
  for download in downloads {
    if download.outcome == :arrived and after < download.finished < earliest {
      earliest = download.finished
    }
  }

  earliest
}

// The stretch that `clock` is in. The session's very end belongs to the last one.
pub fn stretch_at(stretches: [Stretch], clock: Ms) -> Stretch {
  claim if is_in_sequence(stretches) {
    every i, stretch in stretches {
      if stretch.from <= clock and (clock < stretch.to or i == stretches.size - 1) {
        result == stretch
      }
    }
  }

  stretches[min(stretches.partition_point(stretch => stretch.to <= clock), stretches.size - 1)]
}
