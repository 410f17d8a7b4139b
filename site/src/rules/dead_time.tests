import ../testing/answers { freeze_parts }
import ../testing/logs { refilling, slow_second_piece }

test "a later part's silence is dead time, and so is all of it after a slow failure" {
  again = "download,40,41,2,240p,100000\nend,45"
  for (bytes, dead) in [(200_000, 33_000), (25_000, 33_000), (24_999, 35_000), (0, 35_000)] {
    expect freeze_parts(refilling([slow_second_piece, "download,6,7,2,720p,{bytes},failed", again]))
      == ["5000-41000 for 1 2: dead {dead}"]
  }
}

test "dead time of exactly a piece's length isn't enough" {
  expect freeze_parts(refilling([slow_second_piece, "download,10,11,2,240p,100000", "end,15"]))
    == ["5000-11000 for 1 2: 480p by 3000"]
  expect freeze_parts(refilling([slow_second_piece, "download,10.1,11,2,240p,100000", "end,15"]))
    == ["5000-11000 for 1 2: dead 4100"]
}

test "a later part's crawl is dead time, but exactly half the freeze isn't enough" {
  slow = "download,1,16,1,720p,1000000"
  expect freeze_parts(refilling([slow, "download,16,27,2,240p,100000", "end,30"]))
    == ["5000-27000 for 1 2: 240p by 2500"]
  expect freeze_parts(refilling([slow, "download,16,27.1,2,240p,100000", "end,30"]))
    == ["5000-27100 for 1 2: dead 11100"]
}

test "the first part gives only its silence to the dead time, and keeps its own cause short of that" {
  expect freeze_parts(refilling([
    "download,7,16,1,240p,100000", "download,16,17,2,240p,100000", "end,18",
  ])) == ["5000-17000 for 1 2: outage"]
  expect freeze_parts(refilling([
    "download,10,11,1,240p,100000", "download,11,21,2,720p,1000000", "end,22",
  ])) == ["5000-21000 for 1 2: silent 5000"]
  expect freeze_parts(refilling([
    "download,8,9,1,240p,100000", "download,11,12,2,240p,100000", "end,13",
  ])) == ["5000-12000 for 1 2: dead 5000"]
}
