# Reviews

## 2027-01-09, at 87d68b9

Three small bugs, and none in the proved rules. All that follows was seen in the built page, in
Chromium.

**What was tried.** About 9,400 random logs (19,600 freezes), with jumps, pauses, amounts and
continuing, were compared with a model that was written for this review. Every freeze's time and
cause, every byte total, and the playhead and reserve at one moment of each log agreed. So did 2,300
of them with a real jump in place of continuing. 2,500 random zooms (by the wheel too), drags, keys
and clicks gave no error. By hand: quoted, tabbed and Yoruba text, the shortest and longest films,
midnight, odd prices, the editor, and dropping files. A log with 34,000 failures, or as many faulty
rows, opens in under a second, and one with 20,000 failures and 20,000 pauses in 14 s.

Each log below begins with these rows. "The opening" is `start,0` and `download,0,1,0,240p,100000`.

    film,Eko Bridge,1:38:00,4
    quality,240p,200
    quality,480p,800
    quality,720p,2000

### Bugs, worst first

1. **A download that takes no time can invent an outage.** A piece from the cache, or a log in whole
   seconds, can have such a row.
   - Input: the opening, `player,2.5,5`, `download,5,5,1,240p,100000`, `download,5,8,2,240p,100000`
     and `end,12`.
   - Right: "The film never froze." Piece 1 arrived at second 5, just when it was needed, and
     README.md says that a wait begins only where the piece hasn't arrived. The page does say so for
     `download,4.999,5,1,240p,100000`, which finishes at the same moment.
   - The page: "It froze once, for 3.0 s. All of that was down to the connection." Without the
     `player` row, it shows an outage of 0.01 s.
   - Likewise, with the opening, `download,3,3,1,240p,100000` and `end,3`, those 100,000 bytes are
     "Never finished". They arrived, and with `download,2,3,…` they're rightly "Still waiting".
2. **The card says that the log has no sign of a failure, when it has.**
   - Input: `start,0`, `pause,0.5`, `download,1,10,0,240p,0,failed` and `end,30`.
   - Right: no freeze, but the card shouldn't deny the failure. The one request failed after 9 s with
     no bytes, which is just what README.md means by "the line failed".
   - The page: "No picture was ever shown, and the log has no sign that the line failed."
3. **Dropping a faulty file a second time does nothing.**
   - Input: drop a file with the rows `start,0`, `oops` and `end,5`. Change its text in the editor
     that opens, and then drop the same file again, to start over.
   - Right: the editor shows the file and its fault, as it does for any other faulty file.
   - The page: the changed text stays, with no fault and no message.

### For the owner to decide

These follow README.md's rules or limits, but could mislead an engineer or lose their work.

1. **A dead line is blamed on the player or the viewer, if each request is canceled within a piece's
   length.** Take the opening and `download,1,2,1,720p,600000,canceled`. Add forty 3 s requests for
   piece 1 in 240p, end to end from second 2, each canceled with 0 bytes. End with
   `download,122,123,1,240p,100000` and `end,126`. No byte came for two minutes, yet all 1 min 58 s is
   "down to the player aiming too high". Such a run after a jump is "down to the viewer's jumps". At
   the start it's no freeze, with "no sign that the line failed". Should they add up to a crawl?
2. **The guess at what a jump dropped can invent a long outage,** and the card doesn't say that it
   rests on a guess.
   - Near the film's end there's nothing to pass over, however long the viewer stays. Use
     `start,0,1:37:28`, the last eight pieces (1462 to 1469) at one a second, `jump,10,1:37:28`,
     `download,10,11,1462,240p,100000` and `end,43`. The page shows an outage of 28.0 s.
   - One piece fetched again in a better quality can make an earlier jump drop everything. Take the
     opening, `download,1,2,1,240p,100000`, `jump,3,10:00`, `download,3,4,150,240p,100000`,
     `jump,5,0:00`, `download,6,7,1,720p,1000000`, pieces 2 and 3 by second 9, and `end,20`. The page
     shows an outage of 15.0 s for piece 0, which the player never had to ask for again.
   - A second tap while refilling does it too. Use `player,6,5`, `start,0`, pieces 0 to 7 at one a
     second, `jump,10,0:00`, `download,10,11,0,240p,100000`, `download,13,14,8,240p,100000` and
     `end,40`. Adding `jump,12,0:00` turns a jump's freeze of 1.0 s into an outage of 30.0 s.
3. **The copied findings leave out the wait to start.** With `start,0,40:00`,
   `download,0,36,600,720p,1000000` and `end,39`, they say "The film never froze.", and nothing of the
   36 s that the viewer waited. Sixty failures at 400 kbit/s, one a second from the start, give "The
   film never started.", with no cause and no word of the failures.
4. **A lost signal can be put down to quality.** Take the opening,
   `download,1,4,1,720p,600000,failed`, `download,8,9,1,240p,100000` and `end,12`. The findings blame
   the player, and mention neither the failure nor the 4 s of silence.
5. **Edits are lost with no warning.** Opening another log replaces a pasted one. And if "Rebuild the
   session" reports a fault, Escape then closes the editor and discards the text, though the guide
   gives Escape as the way to leave the field.
6. **Three slips in a log pass in silence.** A repeated download row doubles its bytes. `resume,2`
   above `pause,2` leaves the film paused, which hides any later freeze. `start,08:00`, with the other
   times written like `08:00:01`, gives a wait to start of 7 h 52 min.
7. **"Fetched again" can name bytes that the log fetched once.** Continuing from 40:02 puts the first
   half of that piece there.
