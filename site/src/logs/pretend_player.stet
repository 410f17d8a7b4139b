// A made-up player on a made-up line, which writes the sample logs. It shares no logic with the
// rules, and it knows when it froze, so the tests can check the reconstruction against it.
import random
import ../rules/session { Amounts, Press, Quality }
import ../units

const tick = 100
const piece_length = 4000
const full_reserve = 24_000
const patience = 8000  // A request fails once it has had no bytes for this long.

const qualities = [
  Quality { name: "240p", kbps: 250 }, Quality { name: "360p", kbps: 600 },
  Quality { name: "480p", kbps: 1100 }, Quality { name: "720p", kbps: 2400 },
]

pub data Script {
  title: Text,
  note: Text,
  film_length: Int,
  start: Int,
  end: Int,
  speeds: List<(Int, Int)>,  // From each second on, the line carries so many kbit/s.
  presses: List<Press>,
  trust: Int = 25,  // The percentage of the speed estimate that comes from the latest download.
  amounts: Amounts = Amounts {},  // Neither may be more than a full reserve.
}

// `stalled` has the start of each tick in which the viewer was kept waiting.
pub data Recording { log: Text, stalled: List<Int> }

type Request {
  piece: Int,
  quality: Quality,
  size: Int,
  requested: Int,
  last_heard: Int,
  received: Int = 0,
}

type Player {
  start: Int,
  rng: random.Rng,
  rows: List<Text> = [],
  clock: Int = 0,
  position: Int = 0,
  is_paused: Bool = false,
  is_waiting: Bool = false,
  landed: Int? = none,
  next_piece: Int = 0,  // It holds the pieces from the playhead up to this one.
  request: Request? = none,
  estimate: Int = 800,
}

pub fn record(script: Script) -> Recording {
  var player = Player { start: script.start, rng: random.new(script.start) }
  var stalled = List<Int>()
  while player.clock < script.end {
    for press in script.presses.filter(it => it.at == player.clock) { player.obey(press) }
    player.request_more(script.film_length)
    player.decide_whether_to_wait(script)
    if not player.is_paused and player.position < script.film_length {
      if player.is_waiting { stalled.push(player.clock) } else { player.position += tick }
    }

    kbps = script.speeds.last_where(((from, _)) => from * 1000 <= player.clock)?.1 else 0
    player.clock += tick
    player.receive(kbps, script.trust)
  }

  player.finish_request(",canceled")
  rows = heading(script) + player.rows + ["end,{player.now()}\n"]
  Recording { log: rows.join("\n"), stalled }
}

fn heading(script: Script) -> List<Text> {
  [
    "film,{script.title},{units.film_time(script.film_length)},{piece_length / 1000}",
    "note,{script.note}",
  ]
    + qualities.map(quality => "quality,{quality.name},{quality.kbps}")
    + player_row(script.amounts)
    + ["start,{units.exact_time_of_day(script.start)}"]
}

fn player_row(amounts: Amounts) -> List<Text> {
  if amounts.are_zero() { return [] }
  ["player,{F64(amounts.to_start) / 1000.0},{F64(amounts.to_refill) / 1000.0}"]
}

fn Player.now(self) -> Text { units.exact_time_of_day(@start + @clock) }

fn Player.reserve(self) -> Int { @next_piece * piece_length - @position }

fn Player.decide_whether_to_wait(edit self, script: Script) {
  amount = if @position == (@landed else 0) {
    script.amounts.to_start
  } else {
    script.amounts.to_refill
  }

  has_enough = @reserve() >= min(amount, script.film_length - @position)
  @is_waiting = @reserve() <= 0 or (@is_waiting and not has_enough)
}

fn Player.obey(edit self, press: Press) {
  match press.control {
    :pause => @set_paused(true, "pause")
    :resume => @set_paused(false, "resume")
    :jump(to) => {
      if not (@position / piece_length <= to / piece_length < @next_piece) {
        @finish_request(",canceled")
        @next_piece = to / piece_length
      }

      if @landed != to or @position != to { @is_waiting = false }
      @position = to
      @landed = to
      @rows.push("jump,{@now()},{units.film_time(to)}")
    }
  }
}

fn Player.set_paused(edit self, is_paused: Bool, word: Str) {
  @is_paused = is_paused
  @rows.push("{word},{@now()}")
}

fn Player.request_more(edit self, film_length: Int) {
  if @request is not none
      or @reserve() >= full_reserve
      or @next_piece * piece_length >= film_length {
    return
  }

  quality = qualities.last_where(it => it.kbps * 100 <= @estimate * 85) else qualities[0]
  size = quality.kbps * piece_length / 8 * @rng.between(82, 118) / 100
  @request = Request { piece: @next_piece, quality, size, requested: @clock, last_heard: @clock }
}

fn Player.receive(edit self, kbps: Int, trust: Int) {
  var request = @request else return
  request.received =
    min(request.size, request.received + kbps * tick / 8 * @rng.between(40, 160) / 100)
  if kbps > 0 { request.last_heard = @clock }
  @request = request

  if request.received == request.size {
    measured = request.size * 8 / (@clock - request.requested)
    @estimate = (measured * trust + @estimate * (100 - trust)) / 100
    @next_piece += 1
    @finish_request("")
  } else if @clock - request.last_heard >= patience {
    @estimate /= 2
    @finish_request(",failed")
  }
}

fn Player.finish_request(edit self, outcome: Str) {
  request = @request.take() else return
  requested = units.exact_time_of_day(@start + request.requested)
  @rows.push(
    "download,{requested},{@now()},{request.piece},{request.quality.name},{request.received}{outcome}"
  )
}
