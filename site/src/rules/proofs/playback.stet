// What a player knows partway through a replay, once it has obeyed the first `pressed` presses.
part of playback

spec fn Player.knows_emptyings(self, session: Session, pressed: Int) -> Bool {
  require 0 <= pressed <= session.presses.size

  (every i in 0..pressed {
    not empties_player(session, i) or session.presses[i].at <= @emptied_at
  })
    and (@emptied_at == 0
      or (any i in 0..pressed {
        empties_player(session, i) and session.presses[i].at == @emptied_at
      }))
}

spec fn Player.knows_jumps(self, session: Session, pressed: Int) -> Bool {
  require 0 <= pressed <= session.presses.size

  every i in 0..pressed {
    if session.presses[i].control is :jump(to) {
      @last_jump is some(jump)
        and @emptied_at <= jump.at
        and ((jump.to == min(to, session.film.length)
            and (session.presses[i].at < @clock or @position == jump.to))
          or (any later in i + 1..pressed { session.presses[later].control is :jump(_) }))
    }
  }
}

spec fn Player.goes_on_from(self, session: Session, pressed: Int, stretches: [Stretch]) -> Bool {
  require 0 <= pressed <= session.presses.size

  if @last_jump is some(jump) and jump.at >= @clock and not jump.is_continuing {
    jump.at == @clock
      and @position == jump.to
      and (any i in 0..pressed { lands(session, session.presses[i], jump.at, jump.to) })
      and (jump.from == position_after(session, stretches) or jumped_on(session, jump))
  } else {
    @position == position_after(session, stretches)
      and @last_jump
        == if stretches.last() is some(last) { last.last_jump } else { continuing_jump(session) }
  }
}

spec fn position_after(session: Session, stretches: [Stretch]) -> Int {
  last = stretches.last() else return session.start_position
  last.position_at(last.to)
}

// The search for the missing piece can go on from the one that was last awaited.
spec fn Player.knows_awaited(self, session: Session) -> Bool {
  piece = @awaited else return true
  every before in @position / session.film.piece_length..piece {
    holds(session, before, @emptied_at, @clock)
  }
}

// A wait goes on from the stretch before, unless a jump has just ended it.
spec fn Player.waits_on_from(self, stretches: [Stretch]) -> Bool {
  @awaited
    == if @last_jump is some(jump) and jump.at >= @clock { none } else { stretches.last()?.awaited }
}
