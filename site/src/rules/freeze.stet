// A freeze, and what it can be put down to.
import ./parts { Part }
import ./playback { Jump }
import ./session { Download, Film, Ms }
import ./what_if { WhatIf }

pub type Cause = outage | quality | jump

// A cause with its evidence. `dead` is about the whole of a freeze of several parts. The others are
// about the first part, and are README.md's six causes, in order.
pub type Reason =
  | dead(time: Int)
  | silent(time: Int, failures: Size)
  | line_failed(failures: Size)
  | too_ambitious(WhatIf)
  | too_slow(Download)
  | jumped(Jump)
  | asked_late(first: Download?)

pub fn Reason.cause(self) -> Cause {
  match self {
    :dead(_) | :silent(_, _) | :line_failed(_) | :too_slow(_) | :asked_late(_) => :outage
    :too_ambitious(_) => :quality
    :jumped(_) => :jump
  }
}

pub data Freeze { from: Ms, to: Ms, position: Ms, parts: List<Part>, reason: Reason }
  where parts.size > 0

pub fn Freeze.duration(self) -> Int { @to - @from }

// From then until the freeze ends, the player holds the playhead's piece, and so has some reserve.
pub fn Freeze.refills_from(self, film: Film) -> Ms? {
  @parts.first_where(part => part.piece > film.piece_at(@position))?.from
}

const longest_normal_wait = 10_000

// The cause is still the jump, but the wait was too long to be called normal.
pub fn Freeze.is_long_wait(self) -> Bool {
  @reason is :jumped(_) and @duration() > longest_normal_wait
}

// The longest-running request of any part.
pub fn Freeze.longest_attempt(self) -> Download? {
  claim (result is none) == @parts.all(part => part.attempts.is_empty())
  claim if result is some(longest) {
    @parts.any(part => part.attempts.has(longest)) and every part in @parts {
      every other in part.attempts {
        other.duration() < longest.duration()
          or (other.duration() == longest.duration() and other.requested >= longest.requested)
      }
    }
  }

  @parts.flat_map(part => part.attempts).min_by(it => (-it.duration(), it.requested))
}
