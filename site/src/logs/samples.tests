import ../rules/find_freezes { find_freezes }
import ../rules/freeze { Cause }
import ../rules/lost_rows { find_lost_row }
import ../rules/playback { replay, stretch_at }
import ./reader { read_log }

fn expect_same_stalls(script: Script) {
  recording = record(script)
  session = read_log(recording.log).session
  stretches = replay(session)
  var stalled = List<Int>()
  for clock in 0..script.end by 100 {
    if stretch_at(stretches, clock).screen == :stalled { stalled.push(clock) }
  }

  expect stalled == recording.stalled
  expect find_lost_row(session, stretches) is none  // The player logs every request.
}

fn causes(script: Script) -> List<Cause> {
  session = read_log(record(script).log).session
  find_freezes(session, replay(session)).map(freeze => freeze.reason.cause())
}

test "each sample's log gives back the very moments at which its player stalled" {
  for script in [commute, power_cut, optimist, skipper, refiller, smooth] {
    expect_same_stalls(script)
  }
}

test "each sample is blamed on what its script did" {
  expect Set.of(causes(commute)).size == 3
  expect Set.of(causes(power_cut)) == Set.of([Cause.outage])
  expect Set.of(causes(optimist)) == Set.of([Cause.quality])
  expect Set.of(causes(skipper)) == Set.of([Cause.jump])
  expect Set.of(causes(refiller)) == Set.of([Cause.quality, Cause.outage])
  expect causes(smooth).is_empty()
}

test "a jump within the reserve doesn't hide that the jump before it emptied the player" {
  presses = [at(0, :jump(4000)), at(5, :jump(0)), at(8, :jump(2000))]
  expect_same_stalls(Script {
    ..smooth,
    film_length: minutes(1),
    end: minutes(1),
    speeds: [(0, 2000), (1, 900)],
    presses,
  })
}

type Second = Int where 0 <= it < 60
type Speed = Int where 0 <= it <= 8

test "any log that the player writes gives back its stalls" (
  speeds: List<(Second, Speed)>,
  presses: List<(Second, Second?)>,
  to_start: Speed,
  to_refill: Speed,
) {
  script = Script {
    ..smooth,
    film_length: minutes(1),
    end: minutes(1),
    speeds: [(0, 2000)] + speeds.sorted().map(((from, speed)) => (Int(from), speed * speed * 100)),
    presses: presses.map(((second, target)) => {
      at(
        second,
        if target is some(to) {
          :jump(to * 1000)
        } else if second % 2 == 0 {
          :pause
        } else {
          :resume
        },
      )
    }),
  }

  expect_same_stalls(script)
  expect_same_stalls(Script {
    ..script,
    amounts: Amounts { to_start: to_start * 1500, to_refill: to_refill * 2500 },
  })
}
