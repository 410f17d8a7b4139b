// Finds the freezes. The claims here cover README.md's rules for freezes and their causes.
import ./blame { diagnose }
import ./causes {
  is_first_wait_a_freeze, is_long_silence, is_mostly_dead, is_right_reason, silence_in,
}
import ./first_wait { first_picture, makes_a_freeze }
import ./freeze { Freeze }
import ./harms {
  heeds_crawls, heeds_failures, is_mostly_silent, is_quality_at_fault, was_line_working,
}
import ./parts { are_parts_of, are_sound, parts_of }
import ./playback { Stretch, is_replay, is_true_jump }
import ./session { Session }
import ./stalls { is_whole_stall, stalls }

spec fn has_played(stretches: [Stretch], clock: Int) -> Bool {
  any stretch in stretches { stretch.screen is :playing(_) and stretch.from < clock }
}

// Every stall is a freeze, but for those in the first wait, which have a rule of their own.
pub fn find_freezes(session: Session, stretches: [Stretch]) -> List<Freeze> {
  proved require is_replay(session, stretches)

  // Quality is blamed only if a smaller version of the missing piece would have arrived in time.
  claim every freeze in result {
    if freeze.reason.cause() == :quality { is_quality_at_fault(session, freeze) }
  }

  // Neither the viewer nor an earlier request is blamed for a line that failed in the first part.
  claim every freeze in result { heeds_failures(session, freeze.parts[0], freeze.reason) }

  // Quality is never blamed on a request if a later one that counts for that part crawled, or if
  // the later ones that were slow and canceled add up to a crawl.
  claim every freeze in result {
    heeds_crawls(session, freeze.parts[0].attempts, freeze.reason)
  }

  // Neither the player's choice of quality nor the viewer is blamed for a long silence, whether it
  // fills most of the first part or most of the freeze.
  claim every freeze in result {
    if is_long_silence(session, freeze.parts[0])
        or is_mostly_silent(session, freeze)
        or is_mostly_dead(session, freeze.parts) {
      freeze.reason.cause() == :outage
    }
  }

  // No other freeze is called silent, and the silence that's reported is exact.
  claim every freeze in result {
    if freeze.reason is :silent(time, _) {
      is_long_silence(session, freeze.parts[0]) and time == silence_in(session, freeze.parts[0])
    }
  }

  // Each freeze has the cause that the rules give it, so an outage is never just the easy answer.
  claim every freeze in result { is_right_reason(session, freeze) }

  // Whatever those rules say, a line that was plainly working isn't blamed.
  claim every freeze in result {
    if was_line_working(session, freeze) { freeze.reason.cause() != :outage }
  }

  // A jump that's blamed is one that the viewer made, or else it's marked as continuing.
  claim every freeze in result {
    if freeze.reason is :jumped(jump) { is_true_jump(session, jump) }
  }

  // Its parts name the pieces that were missing, and list just the requests that count.
  claim every freeze in result {
    (any stall in stalls(session, stretches) {
      stall.from == freeze.from
        and stall.to == freeze.to
        and are_parts_of(stretches, stall, freeze.parts)
    }) and are_sound(session, freeze.parts)
  }

  // With both amounts 0, it has one part, for the playhead's piece, so the six causes alone judge
  // it.
  claim every freeze in result {
    if session.amounts.are_zero() {
      freeze.parts.size == 1
        and freeze.parts[0].piece == freeze.position / session.film.piece_length
    }
  }

  // A freeze begins and ends just where a real stall does, at that position, and no two overlap.
  claim every freeze in result {
    is_whole_stall(stretches, freeze.from, freeze.to, freeze.position)
  }

  claim every later in 0..result.size {
    every earlier in 0..later { result[earlier].to <= result[later].from }
  }

  // Every stall after the first picture is listed.
  claim every stretch in stretches {
    if stretch.screen == :stalled and has_played(stretches, stretch.from) {
      any freeze in result { freeze.from <= stretch.from and stretch.to <= freeze.to }
    }
  }

  // One before it is listed just if the rule for the first wait says so.
  claim every stall in stalls(session, stretches) {
    if not has_played(stretches, stall.from) {
      result.any(freeze => freeze.from == stall.from)
        == is_first_wait_a_freeze(session, parts_of(session, stretches, stall))
    }
  }

  claim never panics
  claim terminates

  first_wait_ends = first_picture(stretches) else session.end
  var freezes = List<Freeze>()
  found = stalls(session, stretches)
  for i, stall in found {
    invariant every earlier in freezes { i > 0 and earlier.to <= found[i - 1].to }
    invariant every done in found[..i] {
      if done.from >= first_wait_ends {
        any freeze in freezes { freeze.from == done.from and freeze.to == done.to }
      }
    }

    prove (stall.from >= first_wait_ends) == has_played(stretches, stall.from)
    freeze = diagnose(session, stall, parts_of(session, stretches, stall))
    if stall.from >= first_wait_ends or makes_a_freeze(session, freeze) { freezes.push(freeze) }
  }

  freezes
}
