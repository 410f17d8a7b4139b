# Reviews

## 2027-01-09, at 87d68b9

Three small bugs, and none in the proved rules. All that follows was seen in the built page, in
Chromium.

**What was tried.** About 9,400 random logs (19,600 freezes), with jumps, pauses, amounts and
continuing, were compared with a model that was written for this review. Every freeze's time and
cause, every byte total, and the playhead and reserve at one moment of each log agreed. So did 2,300
of them with a real jump in place of continuing. 2,500 random zooms (by the wheel too), drags, keys
and clicks gave no error. By hand: quoted, tabbed and Yoruba text, the shortest and longest films,
midnight, odd prices, the editor, and dropping files. A log with 34,000 failures, or as many faulty
rows, opens in under a second, and one with 20,000 failures and 20,000 pauses in 14 s.

Each log below begins with these rows. "The opening" is `start,0` and `download,0,1,0,240p,100000`.

    film,Eko Bridge,1:38:00,4
    quality,240p,200
    quality,480p,800
    quality,720p,2000

### Bugs, worst first

1. **A download that takes no time can invent an outage.** A piece from the cache, or a log in whole
   seconds, can have such a row.
   - Input: the opening, `player,2.5,5`, `download,5,5,1,240p,100000`, `download,5,8,2,240p,100000`
     and `end,12`.
   - Right: "The film never froze." Piece 1 arrived at second 5, just when it was needed, and
     README.md says that a wait begins only where the piece hasn't arrived. The page does say so for
     `download,4.999,5,1,240p,100000`, which finishes at the same moment.
   - The page: "It froze once, for 3.0 s. All of that was down to the connection." Without the
     `player` row, it shows an outage of 0.01 s.
   - Likewise, with the opening, `download,3,3,1,240p,100000` and `end,3`, those 100,000 bytes are
     "Never finished". They arrived, and with `download,2,3,…` they're rightly "Still waiting".
2. **The card says that the log has no sign of a failure, when it has.**
   - Input: `start,0`, `pause,0.5`, `download,1,10,0,240p,0,failed` and `end,30`.
   - Right: no freeze, but the card shouldn't deny the failure. The one request failed after 9 s with
     no bytes, which is just what README.md means by "the line failed".
   - The page: "No picture was ever shown, and the log has no sign that the line failed."
3. **Dropping a faulty file a second time does nothing.**
   - Input: drop a file with the rows `start,0`, `oops` and `end,5`. Change its text in the editor
     that opens, and then drop the same file again, to start over.
   - Right: the editor shows the file and its fault, as it does for any other faulty file.
   - The page: the changed text stays, with no fault and no message.

### For the owner to decide

These follow README.md's rules or limits, but could mislead an engineer or lose their work.

1. **A dead line is blamed on the player or the viewer, if each request is canceled within a piece's
   length.** Take the opening and `download,1,2,1,720p,600000,canceled`. Add forty 3 s requests for
   piece 1 in 240p, end to end from second 2, each canceled with 0 bytes. End with
   `download,122,123,1,240p,100000` and `end,126`. No byte came for two minutes, yet all 1 min 58 s is
   "down to the player aiming too high". Such a run after a jump is "down to the viewer's jumps". At
   the start it's no freeze, with "no sign that the line failed". Should they add up to a crawl?
2. **The guess at what a jump dropped can invent a long outage,** and the card doesn't say that it
   rests on a guess.
   - Near the film's end there's nothing to pass over, however long the viewer stays. Use
     `start,0,1:37:28`, the last eight pieces (1462 to 1469) at one a second, `jump,10,1:37:28`,
     `download,10,11,1462,240p,100000` and `end,43`. The page shows an outage of 28.0 s.
   - One piece fetched again in a better quality can make an earlier jump drop everything. Take the
     opening, `download,1,2,1,240p,100000`, `jump,3,10:00`, `download,3,4,150,240p,100000`,
     `jump,5,0:00`, `download,6,7,1,720p,1000000`, pieces 2 and 3 by second 9, and `end,20`. The page
     shows an outage of 15.0 s for piece 0, which the player never had to ask for again.
   - A second tap while refilling does it too. Use `player,6,5`, `start,0`, pieces 0 to 7 at one a
     second, `jump,10,0:00`, `download,10,11,0,240p,100000`, `download,13,14,8,240p,100000` and
     `end,40`. Adding `jump,12,0:00` turns a jump's freeze of 1.0 s into an outage of 30.0 s.
3. **The copied findings leave out the wait to start.** With `start,0,40:00`,
   `download,0,36,600,720p,1000000` and `end,39`, they say "The film never froze.", and nothing of the
   36 s that the viewer waited. Sixty failures at 400 kbit/s, one a second from the start, give "The
   film never started.", with no cause and no word of the failures.
4. **A lost signal can be put down to quality.** Take the opening,
   `download,1,4,1,720p,600000,failed`, `download,8,9,1,240p,100000` and `end,12`. The findings blame
   the player, and mention neither the failure nor the 4 s of silence.
5. **Edits are lost with no warning.** Opening another log replaces a pasted one. And if "Rebuild the
   session" reports a fault, Escape then closes the editor and discards the text, though the guide
   gives Escape as the way to leave the field.
6. **Three slips in a log pass in silence.** A repeated download row doubles its bytes. `resume,2`
   above `pause,2` leaves the film paused, which hides any later freeze. `start,08:00`, with the other
   times written like `08:00:01`, gives a wait to start of 7 h 52 min.
7. **"Fetched again" can name bytes that the log fetched once.** Continuing from 40:02 puts the first
   half of that piece there.

## 2027-01-09, second review, at 6a9ef5a

Two more bugs, one of them small, and neither in the proved rules. The code hasn't changed since the
review above, and its findings aren't repeated. All that follows was seen in the built page, in
Chromium.

**What was tried.** This review looked at what the page draws and says, and at the gaps that
README.md names. In 1,210 random logs, the reserve's graph and the strip under it agreed with the
phone at 20,000 moments, and the downloads' table added up to the totals. Their 1,800 cards were
checked against their charts and the log, which found bug 2. By hand: piece lengths from real frame
rates, downloads of 1 GB in a 12-hour session, sorting and filtering, printing, touch, a phone's
width, dark mode, pasting cells with a picture of them, blocked or damaged storage, opening a log
during a zoomed replay, and files that are empty, cut short, doubled or not UTF-8. A three-hour film
with 5,399 freezes replays at 60 frames a second, and the editor keeps up with a log of 1.4 MB.

Logs begin with the same four rows as above, and "the opening" is the same.

### Bugs, worst first

1. **A piece length that's finer than a millisecond can invent an outage at the film's end.** Pieces
   of 100 frames, at 23.976 frames a second, last 4.170833 s.
   - Input: make the film's row `film,Eko Bridge,1:38:00,4.170833`. Add `start,0,1:37:57`,
     `download,0,1,1409,240p,100000` and `end,60`.
   - Right: "The film never froze." The film has 1,410 pieces, since 5,880 / 4.170833 is 1,409.8. So
     piece 1409 is the last, and the viewer saw the film to its end. A refusal would do too, as a
     `player` row gets for `2.5001`. Neither README.md nor the editor's guide limits a piece's digits.
   - The page: "It froze once, for 56.3 s. All of that was down to the connection." The card and the
     findings say there was "no request for piece 1410", which doesn't exist, and "The viewer left
     with the picture still frozen." Nothing warns of it, and the freeze lasts as long as they stay.
   - A whole viewing does the same. With `start,0`, pieces 0 to 1409 at one a second, and
     `end,1:39:00`, it shows an outage of 59.3 s.
2. **"The piece came too late" is said of a piece that never came.**
   - Input: the opening, `download,4,6,1,240p,80000,canceled` and `end,6`. The viewer leaves during a
     freeze, which cancels the request.
   - Right: a headline that doesn't say that piece 1 came. Its only request was canceled.
   - The page: "The piece came too late", on the card and in the table of freezes. The card's own
     chart says "canceled".

### For the owner to decide

These follow README.md's rules or limits, but could mislead an engineer.

1. **"The connection" is blamed while the log shows the line working.** In each case here it carries
   800 kbit/s, four times what 240p needs, and the advice is to find a good signal.
   - The player is busy with another piece. Take the opening, `download,1,11,0,720p,1000000`,
     `download,11,12,1,240p,100000` and `end,15`. It's an outage of 7.0 s, and "The log can't tell a
     phone that was offline from a player that was stuck", though a download ran throughout.
   - The player refills in too high a quality. Take the opening, `player,0,12`,
     `download,4.5,5.5,1,240p,100000`, `download,5.5,15.5,2,720p,1000000`,
     `download,15.5,25.5,3,720p,1000000` and `end,30`. All 20.5 s is an outage, though 20 s of it was
     the wait for 720p, which 240p would have cut to 2 s.
   - Downloads run at once. Take the opening, `download,1,7,N,240p,100000` for N from 1 to 6, and
     `end,30`. The card says "The line all but stopped", at 133 kbit/s.
2. **One lost row freezes the rest of the session, with no hint that the log is at fault.** Take the
   opening, `download,1,2,1,240p,100000`, pieces 3 to 29 at one a second from second 3, and `end,100`.
   The page shows an outage of 91.0 s, during which 21 pieces arrived, and says that 93% of the data
   was never watched. A log whose pieces are counted from 1 gives just "The film never started."
   Should the page point out a piece that was never asked for, when later ones were?
3. **A pause of one second can reverse the verdict.** Take the opening,
   `download,1,61,1,720p,1000000` and `end,64`. The line ran at 133 kbit/s, too slow for any quality,
   and it's all "down to the connection". Add `pause,31` and `resume,32`, as an impatient viewer might,
   and most is "down to the player aiming too high", with advice to pick a lower quality.
4. **A player that loses its reserve without a jump hides the freeze.** Take the opening, pieces 1 to
   7 at one a second, `pause,10`, `resume,600`, `download,600,620,2,240p,100000` and `end,621`. After
   the long pause, the player spent 20 s fetching the playhead's own piece again, as it would if the
   phone had cleared it from memory. The page says "The film never froze." README.md's limits don't
   name this one.
5. **"Paste or edit", and then Ctrl+V, pastes nothing,** until the field is clicked. Nor does pasting
   a log on the page. And Tab in the field types spaces, so adding `failed` to a tabbed row that way
   is refused.
