import ../testing/answers { findings, freezes_and_bytes, verdicts, went_on }
import ../testing/logs { continuing, eko_bridge, gave_up }
import ../testing/sessions { fetch, high, medium, press }

test "quality is blamed, with the best picture that would have come in time" {
  expect verdicts([fetch(1, 1000, 11_000, high)], 12_000) == ["5000-11000 480p by 5000"]
  expect verdicts([fetch(1, 1000, 11_001, high)], 12_000) == ["5000-11001 240p by 2001"]
}

test "quality isn't blamed if even the smallest would have been a millisecond late" {
  expect verdicts([fetch(1, 1000, 17_000, medium)], 18_000) == ["5000-17000 240p by 5000"]
  expect verdicts([fetch(1, 1000, 17_001, medium)], 18_000) == ["5000-17001 199 kbps"]
}

test "a large request that was given up is blamed, and not the small one that followed it" {
  given_up = fetch(1, 1000, 5000, high, bytes: 200_000, outcome: :canceled)
  expect verdicts([given_up, fetch(1, 5000, 7000)], 8000) == ["5000-7000 240p by 3000"]
}

test "a request that times out on a line that's fast enough is a matter of quality" {
  timed_out = fetch(1, 1000, 9000, high, bytes: 400_000, outcome: :failed)
  expect verdicts([timed_out, fetch(1, 9000, 11_000)], 12_000) == ["5000-11000 240p by 3000"]
}

test "a line that dies during the freeze is an outage, whatever was asked for before" {
  downloads = [
    fetch(1, 1000, 3000, high, bytes: 500_000, outcome: :canceled),
    fetch(1, 3000, 13_000, bytes: 0, outcome: :failed),
    fetch(1, 13_000, 14_000),
  ]
  expect verdicts(downloads, 15_000) == ["5000-14000 line failed 1"]
}

test "a failure that uses up the reserve is an outage" {
  downloads = [fetch(1, 1000, 4900, bytes: 0, outcome: :failed), fetch(1, 4900, 5900)]
  expect verdicts(downloads, 7000) == ["5000-5900 line failed 1"]
}

test "only a request that's made at or after the last failure can blame quality" {
  failures = [
    fetch(1, 2000, 3000, bytes: 0, outcome: :failed),
    fetch(1, 1000, 2000, bytes: 0, outcome: :failed),
  ]
  expect verdicts(failures + [fetch(1, 3000, 11_000, high)], 12_000) == ["5000-11000 240p by 3800"]
  expect verdicts(failures + [fetch(1, 2999, 11_000, high)], 12_000) == ["5000-11000 line failed 2"]
}

test "the evidence for quality comes from after the failure, though an earlier request was faster" {
  downloads = [
    fetch(1, 1000, 2000, high, bytes: 600_000, outcome: :failed),
    fetch(1, 2000, 3000, bytes: 0, outcome: :failed),
    fetch(1, 3000, 11_000, high),
  ]
  expect verdicts(downloads, 12_000) == ["5000-11000 240p by 3800"]
}

test "only a request that's made no earlier than the last crawl can blame quality" {
  hung = fetch(1, 2000, 11_000, bytes: 0, outcome: :canceled)
  expect verdicts([hung, fetch(1, 2000, 12_000, high)], 13_000) == ["5000-12000 240p by 3000"]
  expect verdicts([hung, fetch(1, 1999, 12_000, high)], 13_000) == ["5000-12000 0 kbps"]
}

test "a request that hangs is an outage, though a faster one came before it" {
  outage = "1. Outage: 58.0 s from 00:00:05, at 0:04 in the film. The line carried piece 1 at"
  hung = "download,2,62,1,240p,0,canceled"
  expect freezes_and_bytes(eko_bridge([gave_up, hung, "download,62,63,1,240p,100000", "end,66"]))[0]
    == "{outage} 0 kbit/s, and even 240p needs 200 kbit/s. {went_on}"
  expect freezes_and_bytes(eko_bridge([gave_up, "download,2,63,1,240p,100000", "end,66"]))[0]
    == "{outage} 13 kbit/s, and even 240p needs 200 kbit/s. {went_on}"
}

test "the last request to crawl can itself be too ambitious" {
  rows = ["download,1,2,1,240p,100000", "download,2,52,2,720p,1000000", "end,55"]
  expect freezes_and_bytes(eko_bridge(rows))[0]
    == "1. Quality too high: 43.0 s from 00:00:09, at 0:08 in the film. The player asked for piece 2 in 720p, and the line carried 160 kbit/s. At that speed, 240p would have arrived with 2.0 s to spare. {went_on}"
}

test "a crawl that a smaller version would have beaten isn't the evidence for an outage" {
  // The pause puts the freeze off until 15 s, and 240p would have taken 5 s at 160 kbit/s.
  downloads = [
    fetch(1, 1000, 11_000, high, bytes: 200_000, outcome: :canceled),
    fetch(1, 11_000, 21_000),
  ]
  expect verdicts(downloads, 22_000, [press(2000, :pause), press(12_000, :resume)])
    == ["15000-21000 80 kbps"]
}

test "a crawl just after a jump is an outage, though an earlier request kept up" {
  downloads = [
    fetch(5, 2000, 3000),
    fetch(6, 3000, 4000, high, bytes: 600_000, outcome: :canceled),
    fetch(6, 4000, 12_000),
  ]
  expect verdicts(downloads, 13_000, [press(2000, :jump(22_000))])[1] == "5000-12000 100 kbps"
}

test "once the line has failed, a freeze that isn't down to quality isn't down to a jump either" {
  jump = [press(2000, :jump(22_000))]
  downloads = [fetch(5, 2000, 3000), fetch(6, 2000, 3000, bytes: 0, outcome: :failed)]
  expect verdicts(downloads + [fetch(6, 3000, 7000, high)], 8000, jump)[1]
    == "5000-7000 line failed 1"
  expect verdicts(downloads + [fetch(6, 3000, 7001, high)], 8000, jump)[1]
    == "5000-7001 480p by 4601"
}

test "silence is an outage" {
  expect verdicts([], 9000) == ["5000-9000 unasked"]
  expect verdicts([fetch(1, 8000, 8500, high)], 9000) == ["5000-8500 late"]
}

test "a long silence comes before a failed line and a slow one" {
  expect verdicts([fetch(1, 1000, 6000, bytes: 0, outcome: :failed)], 20_000)
    == ["5000-20000 silent 14000, failed 1"]
  expect verdicts([fetch(1, 1000, 6000, bytes: 0, outcome: :canceled)], 20_000)
    == ["5000-20000 silent 14000, failed 0"]
}

test "a jump is blamed where it lands, and again if it left only a scrap to play" {
  downloads = [fetch(5, 2000, 7000, high), fetch(6, 7000, 12_000, high)]
  expect verdicts(downloads, 13_000, [press(2000, :jump(23_800))])
    == ["2000-7000 jump to 23800", "7200-12000 jump to 23800"]
}

test "just after a jump, quality is blamed only if the line couldn't keep up with it" {
  jump = [press(2000, :jump(22_000))]
  expect verdicts([fetch(5, 2000, 3000), fetch(6, 3000, 7000, high)], 8000, jump)[1]
    == "5000-7000 jump to 22000"
  expect verdicts([fetch(5, 2000, 3000), fetch(6, 3000, 7001, high)], 8000, jump)[1]
    == "5000-7001 480p by 4601"
}

test "a jump isn't blamed once a whole piece has played" {
  expect verdicts([fetch(5, 2000, 3000), fetch(6, 6900, 8000)], 9000, [press(2000, :jump(20_000))])
    == ["2000-3000 jump to 20000", "7000-8000 late"]
}

test "continuing isn't blamed once a whole piece has played" {
  expect findings(continuing(["download,1,10,601,720p,1000000", "end,12"])).lines()[1..7] == [
    "It froze once, for 5.0 s. All of that was down to the player aiming too high.",
    "Continued from 40:00.",
    "The wait to start was 1.0 s.",
    "",
    "1. Quality too high: 5.0 s from 00:00:05, at 40:04 in the film. The player asked for piece 601 in 720p, and the line carried 888 kbit/s. At that speed, 480p would have arrived with 0.4 s to spare. {went_on}",
    "",
  ]
}

test "a jump that's made during an outage isn't blamed for it" {
  jump = [press(8000, :jump(20_000))]
  hung = fetch(5, 8000, 20_000, bytes: 0, outcome: :canceled)
  expect verdicts([hung], 20_000, jump)[1] == "8000-20000 0 kbps"
  expect verdicts([], 20_000, jump)[1] == "8000-20000 silent 12000, failed 0"
}

test "quick jumps that cancel each other's requests aren't an outage" {
  downloads = [fetch(5, 2000, 2300, bytes: 0, outcome: :canceled), fetch(7, 2300, 3000)]
  expect verdicts(downloads, 4000, [press(2000, :jump(20_000)), press(2300, :jump(28_000))])
    == ["2000-2300 jump to 20000", "2300-3000 jump to 28000"]
}

test "tapping a jump again doesn't hide that the line failed after it" {
  downloads = [fetch(5, 2000, 10_000, bytes: 0, outcome: :failed), fetch(5, 11_000, 12_000)]
  presses = [press(2000, :jump(20_000)), press(11_000, :jump(20_000))]
  expect verdicts(downloads, 13_000, presses) == ["2000-12000 line failed 1"]
}

test "a step back that only put a freeze off isn't blamed for it" {
  expect verdicts([fetch(1, 5500, 6500)], 7000, [press(4000, :jump(2000))]) == ["6000-6500 late"]
}

test "a download from before a jump back is no evidence about quality" {
  downloads = [fetch(1, 1000, 2000, high), fetch(1, 8000, 9000, high)]
  expect verdicts(downloads, 10_000, [press(8000, :jump(4000))]) == ["8000-9000 jump to 4000"]
}
