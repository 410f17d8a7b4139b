import ./testing/answers { findings }
import ./testing/logs { eko_bridge }

test "the largest numbers that a log allows don't overflow" {
  text = findings("""
    film,Vast,12:00:00,6:00:00
    quality,least,1
    quality,most,1000000
    start,23:00:00
    download,23:00:00,23:00:00,0,most,1000000000
    download,23:00:00,11:00:00,1,most,1000000000
    end,11:00:00
    """)
  expect text.contains("It froze once, for 6 h 0 min.")
}

test "the findings give both amounts if either is above 0" {
  for (row, line) in [
    ("player,2.5,4.001", "The player waits for 2.5 s of film to start, and 4.001 s to refill."),
    ("player,0,5", "The player waits for 0 s of film to start, and 5.0 s to refill."),
    ("player,0.001,0", "The player waits for 0.001 s of film to start, and 0 s to refill."),
    ("player,0,0", "The wait to start was 1.0 s."),
  ] {
    expect findings(eko_bridge([row, "end,5"])).lines()[2] == line
  }
}
