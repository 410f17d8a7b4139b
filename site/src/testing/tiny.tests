// Drawn sessions. They last up to 60 ms, so that a model can step through each millisecond, and so
// that events often coincide. Each field is drawn from its type's range, and used as it is.
import ../rules/session { Amounts, Film, Ms, Outcome, Quality, Session }
import ./sessions { fetch, high, low, medium, press, session_of }

// It has five pieces, and the last is short.
const tiny_film = Film { length: 18, piece_length: 4 }

pub type TinyPiece = Int where 0 <= it < tiny_film.piece_count()
pub type Tick = Int where 0 <= it <= 60
pub type TinyEnd = Int where 30 <= it <= 60

// Requests are made by the earliest end, so that most have time to matter.
pub type RequestTime = Int where 0 <= it <= 30

pub type TinyDuration = Int where 1 <= it <= 21
pub type ShortDuration = Int where 0 <= it <= 3

// Over those durations, these give speeds from nothing to well above the highest quality's.
pub type TinyBytes = Int where 0 <= it <= 3000

// A jump can be aimed beyond the film's end, and an amount can be more than the whole film.
pub type TinyLength = Int where 0 <= it <= tiny_film.length + 1

pub type PartWay = Int where 0 < it < tiny_film.length

pub type TinyControl = pause | resume | jump(to: TinyLength)

// A place on the ladder of qualities.
pub table Rung | quality: Quality {
  bottom       | low
  middle       | medium
  top          | high
}

// Two of the four arrive, since a film that seldom plays shows little. As in a log, only a download
// that arrives can take no time.
pub type Ending =
  | arrived_quickly(after: ShortDuration)
  | arrived(after: TinyDuration)
  | failed(after: TinyDuration)
  | canceled(after: TinyDuration)

fn Ending.split(self) -> (Outcome, Ms) {
  match self {
    :arrived_quickly(after) => (:arrived, after)
    :arrived(after) => (:arrived, after)
    :failed(after) => (:failed, after)
    :canceled(after) => (:canceled, after)
  }
}

pub data TinyDownload {
  piece: TinyPiece,
  requested: RequestTime,
  rung: Rung,
  bytes: TinyBytes,
  ending: Ending,
}

pub data Tiny {
  downloads: List<TinyDownload>,
  presses: List<(Tick, TinyControl)>,
  end: TinyEnd,
  to_start: TinyLength,
  to_refill: TinyLength,
  continues_from: PartWay,
}

pub fn Tiny.session(self, amounts: Amounts = Amounts {}, start_position: Ms = 0) -> Session {
  downloads = @downloads.map(it => {
    (outcome, duration) = it.ending.split()
    fetch(it.piece, it.requested, it.requested + duration, it.rung.quality, it.bytes, outcome)
  })

  presses = @presses.map(((at, control)) => {
    press(at, match control {
      :pause => :pause
      :resume => :resume
      :jump(to) => :jump(to)
    })
  })

  session_of(downloads, @end, presses, tiny_film, amounts, start_position)
}

// The session with a player that goes on at once, and with one that waits for its amounts. Each
// plays from the film's beginning, and continues part-way through.
pub fn Tiny.with_each_player(self) -> List<Session> {
  amounts = Amounts { to_start: @to_start, to_refill: @to_refill }
  [
    @session(),
    @session(amounts),
    @session(Amounts {}, @continues_from),
    @session(amounts, @continues_from),
  ]
}

pub fn Tiny.with_all_failed(self) -> Tiny {
  downloads = @downloads.map(it => {
    (_, duration) = it.ending.split()
    TinyDownload { ..it, ending: :failed(max(duration, 1)) }
  })

  Tiny { ..self, downloads }
}

// A small download that arrives.
pub fn arrival(piece: TinyPiece, requested: RequestTime, duration: ShortDuration) -> TinyDownload {
  TinyDownload { piece, requested, rung: :bottom, bytes: 100, ending: :arrived_quickly(duration) }
}

// A rewind comes once the held pieces have arrived, and is over before the earliest end.
pub type RewindTime = Int where 2 <= it <= 22

// It lands in the first two pieces, and the player goes on from one of the others.
pub type EarlyPosition = Int where 0 <= it < 2 * tiny_film.piece_length

pub type LatePiece = Int where 2 <= it < tiny_film.piece_count()
pub type Delay = Int where 0 <= it <= 2

// Chance alone seldom gives a jump after which the player fetches its piece and then goes on from a
// later one. Each of these is such a jump, which may be tapped again.
pub data Rewind {
  at: RewindTime,
  to: EarlyPosition,
  tapped_again_after: Delay?,
  landing_takes: ShortDuration,
  goes_on_after: Delay,
  goes_on_from: LatePiece,
  going_on_takes: ShortDuration,
}

// `held` arrive in the first millisecond, so that there's something to drop or keep. There's always
// a `first`, since a drawn list is often empty.
pub data Rewinds { held: List<TinyPiece>, first: Rewind, others: List<Rewind> }

// The session with each player, both as it is and with the rewinds added.
pub fn Tiny.sessions(self, rewinds: Rewinds) -> List<Session> {
  var more = self
  for piece in rewinds.held { more.downloads.push(arrival(piece, 0, 1)) }
  for rewind in [rewinds.first] + rewinds.others { more.add(rewind) }
  @with_each_player() + more.with_each_player()
}

fn Tiny.add(edit self, rewind: Rewind) {
  (at, jump) = (rewind.at, TinyControl.jump(rewind.to))
  @presses.push((at, jump))
  if rewind.tapped_again_after is some(delay) { @presses.push((at + delay, jump)) }
  @downloads.push(arrival(tiny_film.piece_at(rewind.to), at, rewind.landing_takes))
  @downloads.push(arrival(rewind.goes_on_from, at + rewind.goes_on_after, rewind.going_on_takes))
}
