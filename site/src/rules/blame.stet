// Finds the freezes, and puts each one down to an outage, a jump or an overambitious quality.
import ./causes {
  is_below_every_quality, is_first_wait_a_freeze, is_first_part_a_freeze, is_line_blameless,
  is_long_silence, is_mostly_dead, is_right_cause, is_right_reason, is_true_evidence, requests_for,
  silence_in, time_given_up,
}
import ./parts { Part, are_parts_of, are_sound, is_sound, parts_of }
import ./playback { Jump, Stretch, is_replay, is_true_jump }
import ./session { Download, Film, Ms, Session }
import ./silence { silence_between }
import ./stalls { is_whole_stall, stalls, stalls_at }
import ./what_if { WhatIf, best_in_time, would_arrive_by, would_come_by }

pub type Cause = outage | quality | jump

// A cause with its evidence. The first five are outages. `dead` is about the whole of a freeze of
// several parts, and the others are about the first part.
pub type Reason =
  | dead(time: Int)
  | silent(time: Int, failures: Size)
  | line_failed(failures: Size)
  | too_slow(Download)
  | asked_late(first: Download?)
  | too_ambitious(WhatIf)
  | jumped(Jump)

pub fn Reason.cause(self) -> Cause {
  match self {
    :dead(_) | :silent(_, _) | :line_failed(_) | :too_slow(_) | :asked_late(_) => :outage
    :too_ambitious(_) => :quality
    :jumped(_) => :jump
  }
}

pub data Freeze { from: Ms, to: Ms, position: Ms, parts: List<Part>, reason: Reason }
  where parts.size > 0

pub fn Freeze.duration(self) -> Int { @to - @from }

// From then until the freeze ends, the player holds the playhead's piece, and so has some reserve.
pub fn Freeze.refills_from(self, film: Film) -> Ms? {
  @parts.first_where(part => part.piece > film.piece_at(@position))?.from
}

const longest_normal_wait = 10_000

// The cause is still the jump, but the wait was too long to be called normal.
pub fn Freeze.is_long_wait(self) -> Bool {
  @reason is :jumped(_) and @duration() > longest_normal_wait
}

// The longest-running request of any part.
pub fn Freeze.longest_attempt(self) -> Download? {
  claim (result is none) == @parts.all(part => part.attempts.is_empty())
  claim if result is some(longest) {
    @parts.any(part => part.attempts.has(longest)) and every part in @parts {
      every other in part.attempts {
        other.duration() < longest.duration()
          or (other.duration() == longest.duration() and other.requested >= longest.requested)
      }
    }
  }

  @parts.flat_map(part => part.attempts).min_by(it => (-it.duration(), it.requested))
}

// Every stall is a freeze, but for those in the first wait, which have a rule of their own.
pub fn find_freezes(session: Session, stretches: [Stretch]) -> List<Freeze> {
  proved require is_replay(session, stretches)

  // Quality is blamed only if a smaller version of the missing piece would have arrived in time.
  claim every freeze in result {
    if freeze.reason.cause() == :quality { is_quality_at_fault(session, freeze) }
  }

  // Neither the viewer nor an earlier request is blamed for a line that failed in the first part.
  claim every freeze in result { heeds_failures(session, freeze.parts[0], freeze.reason) }

  // Quality is never blamed on a request if a later one that counts for that part crawled, or if
  // the later ones that were slow and canceled add up to a crawl.
  claim every freeze in result {
    heeds_crawls(session, freeze.parts[0].attempts, freeze.reason)
  }

  // Neither the player's choice of quality nor the viewer is blamed for a long silence, whether it
  // fills most of the first part or most of the freeze.
  claim every freeze in result {
    if is_long_silence(session, freeze.parts[0])
        or is_mostly_silent(session, freeze)
        or is_mostly_dead(session, freeze.parts) {
      freeze.reason.cause() == :outage
    }
  }

  // No other freeze is called silent, and the silence that's reported is exact.
  claim every freeze in result {
    if freeze.reason is :silent(time, _) {
      is_long_silence(session, freeze.parts[0]) and time == silence_in(session, freeze.parts[0])
    }
  }

  // Each freeze has the cause that the rules give it, so an outage is never just the easy answer.
  claim every freeze in result { is_right_reason(session, freeze) }

  // Whatever those rules say, a line that was plainly working isn't blamed.
  claim every freeze in result {
    if was_line_working(session, freeze) { freeze.reason.cause() != :outage }
  }

  // A jump that's blamed is one that the viewer made, or else it's marked as continuing.
  claim every freeze in result {
    if freeze.reason is :jumped(jump) { is_true_jump(session, jump) }
  }

  // Its parts name the pieces that were missing, and list just the requests that count.
  claim every freeze in result {
    (any stall in stalls(session, stretches) {
      stall.from == freeze.from
        and stall.to == freeze.to
        and are_parts_of(stretches, stall, freeze.parts)
    }) and are_sound(session, freeze.parts)
  }

  // With both amounts 0, it has one part, for the playhead's piece, so the six causes alone judge
  // it.
  claim every freeze in result {
    if session.amounts.are_zero() {
      freeze.parts.size == 1
        and freeze.parts[0].piece == freeze.position / session.film.piece_length
    }
  }

  // A freeze begins at a moment at which playback really stalled, at that position.
  claim every freeze in result { stalls_at(stretches, freeze.from, freeze.position) }

  // It ends just where that stall does, and no two overlap.
  claim every freeze in result {
    is_whole_stall(stretches, freeze.from, freeze.to, freeze.position)
  }

  claim every later in 0..result.size {
    every earlier in 0..later { result[earlier].to <= result[later].from }
  }

  // Every stall after the first picture is listed.
  claim every stretch in stretches {
    if stretch.screen == :stalled and has_played(stretches, stretch.from) {
      any freeze in result { freeze.from <= stretch.from and stretch.to <= freeze.to }
    }
  }

  // One before it is listed just if the rule for the first wait says so.
  claim every stall in stalls(session, stretches) {
    if not has_played(stretches, stall.from) {
      result.any(freeze => freeze.from == stall.from)
        == is_first_wait_a_freeze(session, parts_of(session, stretches, stall))
    }
  }

  claim never panics
  claim terminates

  first_wait_ends = first_picture(stretches) else session.end
  var freezes = List<Freeze>()
  found = stalls(session, stretches)
  for i, stall in found {
    invariant every earlier in freezes { i > 0 and earlier.to <= found[i - 1].to }
    invariant every done in found[..i] {
      if done.from >= first_wait_ends {
        any freeze in freezes { freeze.from == done.from and freeze.to == done.to }
      }
    }

    prove (stall.from >= first_wait_ends) == has_played(stretches, stall.from)
    freeze = diagnose(session, stall, parts_of(session, stretches, stall))
    if stall.from >= first_wait_ends or makes_a_freeze(session, freeze) { freezes.push(freeze) }
  }

  freezes
}

fn makes_a_freeze(session: Session, wait: Freeze) -> Bool {
  proved require are_sound(session, wait.parts)
  proved require wait.parts.size == 1
    or (wait.reason is :dead(_)) == is_mostly_dead(session, wait.parts)
  claim result == is_first_wait_a_freeze(session, wait.parts)

  would_be_a_freeze(session, wait.parts[0])
    or (wait.reason is :dead(_) and wait.parts[1..].any(part => {
      part.attempts.any(it => it.outcome == :failed) or not crawls_in(session, part).is_empty()
    }))
}

// Silence alone neither shows that the line failed nor hides it, but with any failure it's enough.
// Otherwise, short of a slow failure in the part itself, a smaller version in time clears the line.
fn would_be_a_freeze(session: Session, part: Part) -> Bool {
  proved require is_sound(session, part)
  claim result == is_first_part_a_freeze(session, part)

  attempts = part.attempts
  prove every request in requests_for(session, part) {
    attempts.has(request) == causes.counts(part, request)
  }

  if attempts.any(it => it.outcome == :failed)
      and is_most_of(session, silence_of(session, part), part.duration()) {
    return true
  }

  slow = attempts.filter(attempt => is_slow(session, attempt))
  if slow.any(it => it.outcome == :failed and it.finished > part.from) { return true }
  (slow.any(it => it.outcome == :failed) or not crawls_in(session, part).is_empty())
    and best_in_time(session, attempts, part.from) is none
}

fn is_slow(session: Session, download: Download) -> Bool {
  claim result == is_below_every_quality(session, download)

  download.kbps() < session.smallest_quality().kbps
}

// One request that was given up quickly says little about the line, but several add up.
fn crawls_in(session: Session, part: Part) -> List<Download> {
  claim if is_sound(session, part) {
    every request in requests_for(session, part) {
      result.has(request)
        == (causes.counts(part, request) and causes.is_crawl(session, part, request))
    }
  }

  claim every crawl in result { part.attempts.has(crawl) }
  claim if is_sound(session, part) {
    result.is_empty() == not requests_for(session, part)
      .any(it => causes.counts(part, it) and causes.is_crawl(session, part, it))
  }

  is_long = add_up_to_a_crawl(session, part.attempts)
  part.attempts.filter(it => {
    (it.duration() > session.film.piece_length or (is_long and it.outcome == :canceled))
      and is_slow(session, it)
  })
}

fn add_up_to_a_crawl(session: Session, attempts: [Download]) -> Bool {
  claim result == (attempts.sum(it => time_given_up(session, it)) > session.film.piece_length)

  var time = 0
  for attempt in attempts {
    if attempt.outcome == :canceled and is_slow(session, attempt) { time += attempt.duration() }
    if time > session.film.piece_length { return true }
  }

  false
}

// A part after the first counts as dead time from end to end if this is so.
pub fn is_dead_throughout(session: Session, part: Part) -> Bool {
  claim if is_sound(session, part) { result == causes.is_dead_throughout(session, part) }

  not crawls_in(session, part).is_empty()
    or part.attempts.any(it => it.outcome == :failed and is_slow(session, it))
}

fn silence_of(session: Session, part: Part) -> Int {
  proved require is_sound(session, part)
  claim result == silence_in(session, part) and 0 <= result <= part.duration()

  silence_between(session.pieces[part.piece], part.from, part.to)
}

// It takes this much silence, or dead time, to make an outage.
fn is_most_of(session: Session, time: Int, whole: Int) -> Bool {
  time * 2 > whole and time > session.film.piece_length
}

spec fn is_quality_at_fault(session: Session, freeze: Freeze) -> Bool {
  freeze.reason is :too_ambitious(smaller)
    and requests_for(session, freeze.parts[0]).has(smaller.download)
    and would_arrive_by(session, smaller, freeze.from)
}

spec fn is_mostly_silent(session: Session, freeze: Freeze) -> Bool {
  silence = freeze.parts.sum(part => silence_in(session, part))
  silence * 2 > freeze.to - freeze.from and silence > session.film.piece_length
}

// It was plainly working in the first part, and was busy and never slow in each later one.
spec fn was_line_working(session: Session, freeze: Freeze) -> Bool {
  is_line_blameless(session, freeze.parts[0])
    and (every part in freeze.parts[1..] {
      silence_in(session, part) == 0
        and (every request in requests_for(session, part) {
          not is_below_every_quality(session, request)
        })
    })
}

// Until the part was over, the line didn't fail on its piece after whatever is blamed.
spec fn heeds_failures(session: Session, part: Part, reason: Reason) -> Bool {
  blamed_at = match reason {
    :too_ambitious(smaller) => smaller.download.requested
    :jumped(jump) => jump.at
    else => return true
  }

  every request in requests_for(session, part) {
    if request.outcome == :failed
        and request.requested < part.to
        and is_below_every_quality(session, request) {
      request.finished <= blamed_at
    }
  }
}

// Each request after the one that's blamed was brief, or fast enough for some quality. Those that
// were slow and canceled were brief even when they're taken together.
spec fn heeds_crawls(session: Session, attempts: [Download], reason: Reason) -> Bool {
  :too_ambitious(smaller) = reason else return true
  given_up_after(session, attempts, smaller.download.requested) <= session.film.piece_length
    and every attempt in attempts {
      attempt.requested <= smaller.download.requested
        or attempt.finished - attempt.requested <= session.film.piece_length
        or not is_below_every_quality(session, attempt)
    }
}

spec fn given_up_after(session: Session, attempts: [Download], clock: Int) -> Int {
  attempts.sum(it => if it.requested > clock { time_given_up(session, it) } else { 0 })
}

// If the later ones added up to a crawl then so would they all, and each would have crawled.
proof fn nothing_adds_up_after(session: Session, part: Part, clock: Int) {
  require is_sound(session, part)
  require every attempt in part.attempts {
    attempt.requested <= clock or not causes.is_crawl(session, part, attempt)
  }

  claim given_up_after(session, part.attempts, clock) <= session.film.piece_length
}

spec fn has_played(stretches: [Stretch], clock: Int) -> Bool {
  any stretch in stretches { stretch.screen is :playing(_) and stretch.from < clock }
}

pub fn first_picture(stretches: [Stretch]) -> Ms? {
  stretches.first_where(stretch => stretch.screen is :playing(_))?.from
}

fn diagnose(session: Session, stall: Stretch, take parts: List<Part>) -> Freeze {
  proved require are_sound(session, parts)
    and parts[0].from == stall.from
    and parts[parts.size - 1].to == stall.to
  claim result.from == stall.from and result.to == stall.to and result.position == stall.position
  claim result.parts == parts and is_right_reason(session, result)
  claim if is_long_silence(session, parts[0])
      or is_mostly_silent(session, result)
      or is_mostly_dead(session, result.parts) {
    result.reason.cause() == :outage
  }

  claim if result.reason is :silent(time, _) {
    is_long_silence(session, parts[0]) and time == silence_in(session, parts[0])
  }

  claim if was_line_working(session, result) { result.reason.cause() != :outage }
  claim if result.reason.cause() == :quality { is_quality_at_fault(session, result) }
  claim heeds_failures(session, parts[0], result.reason)
  claim heeds_crawls(session, parts[0].attempts, result.reason)

  prove if is_line_blameless(session, parts[0]) { silence_in(session, parts[0]) == 0 }

  // With only one part, dead time is just silence, which is that part's first cause.
  time = if parts.size > 1 { dead_time(session, parts) } else { 0 }
  reason = if is_most_of(session, time, stall.to - stall.from) {
    Reason.dead(time)
  } else {
    reason_for(session, parts[0])
  }

  Freeze { from: stall.from, to: stall.to, position: stall.position, parts, reason }
}

fn dead_time(session: Session, parts: [Part]) -> Int {
  proved require are_sound(session, parts)
  claim result == causes.dead_time(session, parts)
  claim parts.sum(part => silence_in(session, part))
    <= result
    <= parts[parts.size - 1].to - parts[0].from
  claim if every part in parts[1..] {
    silence_in(session, part) == 0 and not causes.is_dead_throughout(session, part)
  } {
    result == silence_in(session, parts[0])
  }

  var time = silence_of(session, parts[0])
  for i, part in parts[1..] {
    invariant 0 <= time <= parts[i].to - parts[0].from

    time += if is_dead_throughout(session, part) {
      part.duration()
    } else {
      silence_of(session, part)
    }
  }

  time
}

// What one part would be put down to as a freeze by itself.
fn reason_for(session: Session, part: Part) -> Reason {
  proved require is_sound(session, part)
  claim is_right_cause(session, part, result.cause()) and is_true_evidence(session, part, result)
  claim is_long_silence(session, part) == (result is :silent(_, _))
  claim if result is :silent(time, _) { time == silence_in(session, part) }
  claim if is_line_blameless(session, part) { result.cause() != :outage }
  claim heeds_failures(session, part, result)
  claim heeds_crawls(session, part.attempts, result)
  claim if result is :too_ambitious(smaller) {
    part.attempts.has(smaller.download) and would_arrive_by(session, smaller, part.from)
  }

  // The viewer is never blamed for a jump that they didn't just make.
  claim if result is :jumped(jump) {
    part.last_jump == jump and part.position < jump.to + session.film.piece_length
  }

  (requests, attempts) = (session.pieces[part.piece], part.attempts)
  silence = silence_of(session, part)
  if is_most_of(session, silence, part.duration()) {
    return :silent(silence, attempts.count(attempt => attempt.outcome == :failed))
  }

  // A failure from before the last jump still counts if one of the attempts was under way by then.
  first = attempts.min_by(attempt => attempt.requested)
  failures = requests.filter(it => {
    it.outcome == :failed
      and it.finished > (first?.requested else part.to)
      and it.requested < part.to
      and is_slow(session, it)
  })

  prove every request in requests { attempts.has(request) == causes.counts(part, request) }
  prove every request in requests {
    failures.has(request) == causes.is_line_failure(session, part, request)
  }

  prove failures == requests.filter(it => causes.is_line_failure(session, part, it))

  // A speed from before the line failed or crawled says nothing about the line since.
  crawls = crawls_in(session, part)
  crawled_at = crawls.map(crawl => crawl.requested).max() else 0
  prove every request in requests {
    crawls.has(request)
      == (causes.counts(part, request) and causes.is_crawl(session, part, request))
  }

  prove every crawl in crawls { crawl.requested <= crawled_at }
  prove crawled_at == 0
    or any crawl in requests { crawls.has(crawl) and crawl.requested == crawled_at }
  failed_at = failures.map(failure => failure.finished).max() else 0
  since_trouble = attempts.filter(it => it.requested >= max(failed_at, crawled_at))
  prove every request in requests {
    every quality in session.qualities {
      causes.was_in_reach(session, part, request, quality)
        == (since_trouble.has(request) and would_come_by(session, request, quality, part.from))
    }
  }

  in_time = best_in_time(session, since_trouble, part.from)
  prove if in_time is some(best) {
    requests.has(best.download)
      and session.qualities.has(best.quality)
      and causes.is_best_in_reach(session, part, best.download, best.quality)
  }

  prove if in_time is some(best) { heeds_crawls(session, attempts, :too_ambitious(best)) } by {
    if in_time is some(best) {
      nothing_adds_up_after(session, part, best.download.requested)
    }
  }

  prove (in_time is not none) == causes.was_any_in_reach(session, part)
  recent_jump = jump_behind(session, part)
  prove (recent_jump is not none) == causes.did_jump_leave_little(session, part)
  if in_time is some(smaller) {
    // A quality that the line could keep up with was only late because the jump left no time.
    kept_up = smaller.download.kbps() >= smaller.download.quality.kbps
    prove kept_up == causes.kept_up(smaller.download)
    if not kept_up or recent_jump is none { return :too_ambitious(smaller) }
  }

  // The count has each attempt that failed, at any speed, and the line's failures before the jump.
  if not failures.is_empty() {
    earlier = failures.count(it => it.finished <= (part.last_jump?.at else 0))
    proof causes.failures_add_up(session, part, requests)
    return :line_failed(attempts.count(it => it.outcome == :failed) + earlier)
  }

  if in_time is not none and recent_jump is some(jump) { return :jumped(jump) }

  // An earlier crawl may have been fast enough for a smaller version, and so explains nothing.
  crawl = crawls.first_where(it => best_in_time(session, [it], part.from) is none)

  // The last to crawl wasn't, or it would have been judged above.
  prove (crawl is none) == crawls.is_empty()
  if crawl is some(download) { return :too_slow(download) }

  is_prompt = (first?.requested else part.to) <= part.from + session.film.piece_length
  prove is_prompt == causes.did_ask_promptly(session, part)
  if is_prompt and recent_jump is some(jump) { return :jumped(jump) }
  :asked_late(first)
}

// A jump is behind a freeze if it left less than one piece to play. A step back through pieces
// that the player kept can only put a freeze off.
fn jump_behind(session: Session, part: Part) -> Jump? {
  jump = try part.last_jump
  is_step_back = jump.to <= jump.from <= part.position and part.emptied_at < jump.at
  if is_step_back or part.position >= jump.to + session.film.piece_length { return none }
  jump
}
