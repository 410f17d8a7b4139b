// Ties the clock's axis to the film's, so that zooming either one moves the other.
import ../rules/analysis { Analysis }
import ../rules/playback { Stretch }
import ./span { Span }

pub fn whole_clock(analysis: Analysis) -> Span { Span { from: 0, to: analysis.session.end } }

// The part of the film that the session played, waited at or downloaded.
pub fn whole_film(analysis: Analysis) -> Span {
  film = analysis.session.film
  visited = positions(analysis, whole_clock(analysis))
  from = analysis.session.pieces.find_where(it => not it.is_empty()).map(it => film.start_of(it))
  to = analysis.session.pieces.find_last_where(it => not it.is_empty()).map(it => film.end_of(it))
  Span { from: 0, to: film.length }.fit(
    min(visited.0, from else film.length),
    max(visited.1, to else 0),
  )
}

// Where the playhead was during some clock time, up to the end of the piece that it had reached.
fn positions(analysis: Analysis, clock: Span) -> (Int, Int) {
  film = analysis.session.film
  var from: Int = film.length, to = 0
  for stretch in analysis.stretches {
    if not clock.meets(stretch.from, stretch.to) { continue }
    from = min(from, stretch.position_at(max(stretch.from, clock.from)))
    to = max(to, film.end_of(film.piece_at(stretch.position)))
  }

  (from, to)
}

pub fn film_for(analysis: Analysis, clock: Span) -> Span {
  if clock == whole_clock(analysis) { return whole_film(analysis) }
  (from, to) = positions(analysis, clock)
  whole_film(analysis).fit(from, to)
}

// When the playhead was in a part of the film. If it never was, this is when that was downloaded.
pub fn clock_for(analysis: Analysis, film: Span) -> Span {
  var times = analysis.stretches.flat_map(stretch => times_within(stretch, film))
  if times.is_empty() { times = download_times(analysis, film) }
  whole_clock(analysis).fit(times.min() else 0, times.max() else analysis.session.end)
}

fn times_within(stretch: Stretch, film: Span) -> List<Int> {
  if stretch.screen is not :playing(_) {
    return if film.has(stretch.position) { [stretch.from, stretch.to] } else { [] }
  }

  if not film.meets(stretch.position, stretch.position_at(stretch.to)) { return [] }
  lag = stretch.from - stretch.position
  [max(stretch.from, film.from + lag), min(stretch.to, film.to + lag)]
}

fn download_times(analysis: Analysis, span: Span) -> List<Int> {
  film = analysis.session.film
  analysis.session.downloads()
    .filter(it => span.meets(film.start_of(it.piece), film.end_of(it.piece)))
    .flat_map(it => [Int(it.requested), Int(it.finished)])
}

// A moment at which a position was playing. One that's within `near` is preferred.
pub fn when_played(analysis: Analysis, position: Int, near: Span) -> Int? {
  times = analysis.stretches
    .filter(it => it.position <= position < it.position_at(it.to))
    .map(it => it.from + position - it.position)
  times.first_where(time => near.has(time)) else times.first()
}
