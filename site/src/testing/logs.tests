// Logs that several files of tests use.

// One session that has a freeze of each kind, small enough to work out by hand.
//
//   clock   screen          film        why
//    0-1    waiting         0:00
//    1-5    240p            0:00-0:04
//    5-9    frozen          0:04        720p took 8 s, and 240p would have taken 0.8 s
//    9-13   720p            0:04-0:08
//   13-20   frozen          0:08        a request failed
//   20-22   240p            0:08-0:10   then a jump leaves half of piece 2, and all of piece 3
//   22-24   frozen          0:28        the jump
//   24-26   240p            0:28-0:30
//   26-29   paused          0:30
//   29-30   240p            0:30-0:31   a quarter of piece 7 and all of piece 8 are left waiting
pub const one_of_each = """
  film,Eko Bridge,0:40,4
  note,Ticket 7
  quality,240p,200
  quality,720p,2000
  start,20:00:00
  download,20:00:00,20:00:01,0,240p,100000
  download,20:00:01,20:00:09,1,720p,1000000
  download,20:00:09,20:00:19,2,240p,5000,failed
  download,20:00:19,20:00:20,2,240p,100000
  download,20:00:20,20:00:21,3,240p,100000
  jump,20:00:22,0:28
  download,20:00:22,20:00:24,7,240p,100000
  download,20:00:24,20:00:25,8,240p,100000
  pause,20:00:26
  resume,20:00:29
  end,20:00:30
  """

// Most logs are this heading and a few rows of their own.
pub const eko_heading = """
  film,Eko Bridge,1:38:00,4
  quality,240p,200
  quality,480p,800
  quality,720p,2000
  start,0
  """

// The first piece plays from second 1 to second 5.
pub fn eko_bridge(rows: [Str]) -> Text {
  "{eko_heading}\ndownload,0,1,0,240p,100000\n{rows.join("\n")}"
}

// The player has pieces 0 to 7 when the viewer jumps back, and it fetches piece 0 again.
pub fn jumps_back(rows: [Str]) -> Text {
  held = List.filled_by(7, i => "download,{i + 1},{i + 2},{i + 1},240p,100000").join("\n")
  eko_bridge([held, "jump,10,0:00", "download,10,11,0,240p,100000", "end,45", rows.join("\n")])
}

pub const goes_on_from_8: List<Str> = [
  "download,11,12,8,240p,100000", "download,12,13,9,240p,100000",
]

// Eko Bridge, with a player that starts with 2.5 s of film and refills to 5 s.
pub fn refilling(rows: [Str]) -> Text { "{eko_bridge(rows)}\nplayer,2.5,5" }

// Each piece takes 5 s, so the picture is frozen from second 5 to second 11.
pub const three_slow_pieces: List<Str> = [
  "download,1,6,1,720p,1000000", "download,6,11,2,720p,1000000", "download,11,16,3,720p,1000000",
  "end,20",
]

// The player gives up on forty requests of 3 s that bring nothing, and the next one arrives.
pub fn dead_run(from: Int, piece: Int) -> Text {
  canceled = List.filled_by(40, i => {
    "download,{from + i * 3},{from + i * 3 + 3},{piece},240p,0,canceled\n"
  })

  "{canceled.join("")}download,{from + 120},{from + 121},{piece},240p,100000"
}

// It comes a second after it's needed.
pub const slow_second_piece = "download,1,6,1,720p,1000000"

// It was fast enough for a smaller version to have come in time.
pub const gave_up = "download,1,2,1,720p,600000,canceled"

// The piece at 40:00 comes after a second.
pub fn continuing(rows: [Str], from: Str = "40:00") -> Text {
  "{eko_heading},{from}\ndownload,0,1,600,240p,100000\n{rows.join("\n")}"
}

// The rest of such a log. The second is late only if the viewer continued from late in the piece.
pub const next_in_time: List<Str> = ["download,1,2,601,240p,100000", "end,8"]
pub const next_after_3_s: List<Str> = ["download,1,4,601,240p,100000", "end,12"]

// The pieces from this one to 29 come at one a second.
pub fn steadily(piece: Int, second: Int) -> Text {
  List
    .filled_by(30 - piece, i => "download,{second + i},{second + i + 1},{piece + i},240p,100000")
    .join("\n")
}
