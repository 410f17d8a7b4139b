// Silence is time in which no request for a piece is under way.
import ./session { Download, Ms }

spec fn is_silent(requests: [Download], clock: Int) -> Bool {
  every request in requests { not (request.requested <= clock < request.finished) }
}

pub spec fn silent_ms(requests: [Download], from: Int, to: Int) -> Int {
  range_list(from, to).count(clock => is_silent(requests, clock))
}

pub fn silence_between(requests: [Download], from: Ms, to: Ms) -> Int {
  proved require from <= to
  claim result == silent_ms(requests, from, to)

  during =
    requests.filter(it => it.requested < to and it.finished > from).sorted_by(it => it.requested)
  var silence = 0, reached = from
  for i, request in during {
    invariant from <= reached <= to and silence == silent_ms(requests, from, reached)
    invariant every earlier in during[..i] { min(earlier.finished, to) <= reached }

    gap_ends = max(reached, request.requested)
    cover_ends = max(reached, min(request.finished, to))
    proof gap_then_cover(requests, from, reached, gap_ends, cover_ends)
    silence += gap_ends - reached
    reached = cover_ends
  }

  proof gap_then_cover(requests, from, reached, to, to)
  silence + to - reached
}

// Going on through a gap, and then through a request, adds just the gap.
proof fn gap_then_cover(requests: [Download], from: Int, reached: Int, gap_ends: Int, to: Int) {
  require from <= reached <= gap_ends <= to
  require every clock in reached..gap_ends { is_silent(requests, clock) }
  require every clock in gap_ends..to { not is_silent(requests, clock) }
  claim silent_ms(requests, from, to) == silent_ms(requests, from, reached) + gap_ends - reached
  decreases to - reached

  if to > reached {
    gap_then_cover(requests, from, reached, min(gap_ends, to - 1), to - 1)
  }
}
