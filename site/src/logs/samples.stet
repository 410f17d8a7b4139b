// The sample sessions. Their films, viewers and lines are all made up.
import ../rules/session { Amounts, Control, Press }
import ./pretend_player { Script, record }

pub data Sample { key name: Text, log: Text }

fn at(second: Int, control: Control) -> Press { Press { at: second * 1000, control } }

fn minutes(count: Int, seconds: Int = 0) -> Int { (count * 60 + seconds) * 1000 }

const commute = Script {
  title: "The Last Danfo to Obalende",
  note: "Ticket 4812 · Lagos · 4G. “It kept hanging on my way home and it still ate my data.”",
  film_length: minutes(98),
  start: minutes(18 * 60 + 42, 10),
  end: minutes(6),
  speeds: [(0, 3900), (52, 620), (118, 2100), (158, 0), (204, 1500), (232, 2300), (330, 3600)],
  presses: [at(262, :jump(minutes(4, 46))), at(296, :pause), at(312, :resume)],
}

const power_cut = Script {
  title: "Harmattan Wedding",
  note: "Ticket 4790 · Kano · 3G. “The light went off in our area and then the film stopped too.”",
  film_length: minutes(112),
  start: minutes(21 * 60 + 5, 30),
  end: minutes(7),
  speeds: [(0, 1500), (95, 0), (150, 900), (215, 130), (290, 1000), (372, 0)],
  presses: [],
  trust: 60,
}

const optimist = Script {
  title: "Oga Madam Returns",
  note: "Ticket 4833 · Port Harcourt · 4G. “Very sharp picture but it stops every few seconds.”",
  film_length: minutes(104),
  start: minutes(20 * 60 + 15),
  end: minutes(5),
  speeds: [(0, 7000), (60, 1150), (210, 750)],
  presses: [],
  trust: 5,
}

const skipper = Script {
  title: "Jollof Wars",
  note: "Ticket 4851 · Ibadan · 4G. “I only watched small. Where did all my data go?”",
  film_length: minutes(14),
  start: minutes(23 * 60 + 58),
  end: minutes(4),
  speeds: [(0, 5200)],
  presses: [
    at(35, :jump(minutes(2, 5))), at(68, :jump(minutes(4, 21))), at(95, :jump(minutes(4, 58))),
    at(120, :jump(minutes(3, 10))), at(160, :jump(minutes(7, 41))), at(200, :jump(minutes(9, 30))),
  ],
}

const refiller = Script {
  title: "Midnight at Oshodi",
  note: "Ticket 4877 · Enugu · 3G. “When it hangs, it hangs for long before it comes back.”",
  film_length: minutes(95),
  start: minutes(19 * 60 + 30),
  end: minutes(4),
  speeds: [(0, 4000), (30, 900), (110, 1800), (135, 330), (182, 0), (212, 1600)],
  presses: [],
  trust: 10,
  amounts: Amounts { to_start: 2500, to_refill: 10_000 },
}

const smooth = Script {
  title: "Sunday at Jabi Lake",
  note: "Abuja · home fibre. This is a healthy session, for comparison.",
  film_length: minutes(3, 30),
  start: minutes(15 * 60 + 20),
  end: minutes(4),
  speeds: [(0, 6000)],
  presses: [at(100, :pause), at(122, :resume)],
}

pub const samples: List<Sample> = [
  Sample { name: "A bit of everything", log: record(commute).log },
  Sample { name: "A power cut at the mast", log: record(power_cut).log },
  Sample { name: "A player that aims too high", log: record(optimist).log },
  Sample { name: "A viewer who skips about", log: record(skipper).log },
  Sample { name: "A player that waits to refill", log: record(refiller).log },
  Sample { name: "Nothing wrong", log: record(smooth).log },
]
