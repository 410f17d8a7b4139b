// Finds where each stall begins and ends.
import ./playback { Stretch, is_continuous }
import ./session { Ms, Session }
import ./waiting { begins_with_jump }

spec fn stalls_at(stretches: [Stretch], clock: Int, position: Int) -> Bool {
  any stretch in stretches {
    stretch.screen == :stalled and stretch.from == clock and stretch.position == position
  }
}

// The picture is stuck at `position` for all of this time, and the viewer makes no jump within it.
spec fn is_stuck(stretches: [Stretch], from: Int, to: Int, position: Int) -> Bool {
  from < to
    and stalls_at(stretches, from, position)
    and (any stretch in stretches { stretch.screen == :stalled and stretch.to == to })
    and (every stretch in stretches {
      if from < stretch.from < to {
        stretch.screen == :stalled
          and stretch.position == position
          and not begins_with_jump(stretch)
      }
    })
}

// At this moment, a stall runs on with no jump to break it.
spec fn stalls_through(stretches: [Stretch], clock: Int) -> Bool {
  any i in 1..stretches.size {
    stretches[i].from == clock
      and stretches[i - 1].screen == :stalled
      and stretches[i].screen == :stalled
      and not begins_with_jump(stretches[i])
  }
}

// It ends just when the film goes on, or the viewer pauses, jumps or leaves.
pub spec fn is_whole_stall(stretches: [Stretch], from: Int, to: Int, position: Int) -> Bool {
  is_stuck(stretches, from, to, position)
    and not stalls_through(stretches, from)
    and not stalls_through(stretches, to)
}

// A press that changes nothing splits a stall in two, and so does a piece that isn't enough. This
// joins it again.
pub fn stalls(session: Session, stretches: [Stretch]) -> List<Stretch> {
  proved require is_continuous(session, stretches)
  claim every stall in result {
    is_whole_stall(stretches, stall.from, stall.to, stall.position)
  }

  claim every stall in result {
    any first in stretches {
      first.from == stall.from
        and first.last_jump == stall.last_jump
        and first.emptied_at == stall.emptied_at
    }
  }

  claim every stretch in stretches {
    if stretch.screen == :stalled {
      any stall in result { stall.from <= stretch.from and stretch.to <= stall.to }
    }
  }

  claim every later in 0..result.size {
    every earlier in 0..later { result[earlier].to <= result[later].from }
  }

  var joined = List<Stretch>()
  for i, stretch in stretches {
    invariant every stall in joined { i > 0 and stall.to <= stretches[i - 1].to }
    invariant every stall in joined {
      is_stuck(stretches, stall.from, stall.to, stall.position)
        and not stalls_through(stretches, stall.from)
    }

    // Only a stall that reaches the last stretch can still grow.
    invariant every stall in joined {
      stall.to == stretches[i - 1].to or not stalls_through(stretches, stall.to)
    }

    invariant if i > 0 and stretches[i - 1].screen == :stalled {
      joined.last() is some(last)
        and last.to == stretches[i - 1].to
        and last.position == stretches[i - 1].position
        and last.last_jump == stretches[i - 1].last_jump
    }

    invariant every done in stretches[..i] {
      if done.screen == :stalled {
        any stall in joined { stall.from <= done.from and done.to <= stall.to }
      }
    }

    prove stalls_through(stretches, stretch.from)
      == (i > 0
        and stretches[i - 1].screen == :stalled
        and stretch.screen == :stalled
        and not begins_with_jump(stretch))
    if stretch.screen != :stalled { continue }
    if joined.last() is some(last)
        and last.to == stretch.from
        and last.last_jump == stretch.last_jump {
      joined[joined.size - 1].to = stretch.to
    } else {
      joined.push(stretch)
    }
  }

  joined
}
