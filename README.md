# Why the Film Stalled

A page for support engineers. It rebuilds one viewing session from its log of downloads, pauses and
jumps. It shows the seconds held in reserve, puts each freeze down to an outage, a jump or an
overambitious quality, and totals the data that was bought but never watched. It runs in the
browser, and a log is neither sent nor saved.

    stet run --watch    # serves it at http://127.0.0.1:8080
    stet test           # needs Node 22.15 or later, and Chromium
    stet test --scripts # also times the largest logs, and needs Python 3
    stet prove          # proves the rules below
    stet release        # writes the site to site/dist

It's written in Stet, whose pages are experimental. It has only been tried in Chromium, and only on
made-up logs.

## Using it

Open, drop or paste a log, or try one of the samples. The upper pane runs by the clock and the lower
by position in the film. The ribbon between them joins each moment to the frame that was showing, so
a freeze narrows to a point and a jump leaves a gap. Zoom either pane, by a double click, a pinch or
Ctrl and the wheel, and the other follows. Point at a moment or replay the session to see what the
viewer saw. Pick a numbered flag for the evidence about that freeze. A flag marked "+2" hides two
more, until you zoom in. **Copy findings** gives text for the ticket.

If the film started, the findings give the summary's wait to start. If it didn't, the verdict gives
the time waited, leaving out pauses. If there's no freeze either, the card and the findings count
every request that failed, for any piece and at any time.

If the log has a `player` row with an amount above 0, the summary and the findings give both amounts,
and the reserve's graph marks them. Where a freeze has some reserve, it's striped, and the phone says
"Refilling". In a wait for the first picture that isn't a freeze, the phone still says "Starting".
The card's chart has each part's last six requests, and any whose speed is the evidence. Each is
called late from when its own part began.

Opening another log or a sample replaces one that was pasted or edited, with no warning and no way
back.

## The log

    film,Eko Bridge,1:38:00,4
    note,Ticket 7
    quality,240p,200
    quality,720p,2000
    player,2.5,5
    start,20:00:00
    download,20:00:00,20:00:01.250,0,240p,100000
    download,20:00:01.250,20:00:09,1,720p,5000,failed
    pause,20:00:10
    resume,20:00:12
    jump,20:00:22,0:28
    end,20:00:30

| Row | Cells |
|-|-|
| `film` | title, length, seconds in a piece |
| `quality` | name, kbit/s |
| `player` | seconds to start, seconds to refill |
| `start` | time of day, and a position in the film if the viewer continued from there |
| `end`, `pause`, `resume` | time of day |
| `download` | time requested, time finished, piece (from 0), quality, bytes, and `failed` or `canceled` if it didn't arrive |
| `jump` | time of day, position in the film |
| `note` | anything, such as the complaint |

Rows can come in any order, with commas or tabs, and a line that begins with `#` is a comment. A time
with one colon is minutes and seconds, so `start,08:00` is eight minutes past midnight. A download's
row that's there twice is counted twice. A `resume` above its `pause`, with the same time, leaves the
film paused. A session can cross midnight, and last up to 12 hours. A log can be up to 1.5 MB.

A piece's length can't be finer than a millisecond, so `4.170833` is refused, and `4.171` and
`4.171000` are read. That's a limit: a rounded length can put a late position in the wrong piece.
Other times, and the film's length, just lose their finer digits.

A log may have one `player` row, which says how much film the player builds up before it plays. Each
*amount* is a plain number of seconds from 0 to 60, to the millisecond, so `0:05` and `2.5001` are
refused. Without the row, both are 0.

A viewer who continues from an earlier sitting has a row like `start,20:00:00,40:00`. The position is
written like a jump's, and must be before the film's end. Without one, it's 0. If it's above 0, the
summary and the findings say "Continued from 40:00."

## The rules

These are **proved** for every session, in site/src/rules. The proofs show that the page follows
"What was decided", below, and not that those decisions match the viewer's real player. In
particular, what a jump drops is a guess, and a wrong guess can show a freeze that never happened.

That section defines the words used here. In short:

- A *stall* is time when the film is waiting and isn't paused. It has a *part* for each piece that's
  missing in turn.
- *Silence* is time with no request for the missing piece under way.
- A request is *slow* if it ran slower than the smallest quality needs. It *crawled* if it was slow
  for longer than a piece lasts, and *the line failed* if it was slow and failed. Slow requests that
  were canceled add up to a crawl.

**Playback**

- **Playback never advances into a piece that hasn't arrived.** The replay covers the whole session.
  Only playing and the viewer's jumps move the playhead, and every jump does.
- **The first picture is the one at the start's position,** unless the viewer jumps first.
- **The film plays unless it's over, the viewer has paused it, or the player is waiting.** It plays
  the newest copy of each piece. A wait begins only where the piece hasn't arrived, or a jump has
  dropped it. So the film never begins to wait for a piece that the player holds, however quickly it
  came.
- **A waiting film goes on just when the player holds enough,** never sooner or later, unless the
  viewer pauses or jumps. A pause doesn't end a wait, and a new jump does.
- **A jump drops just the pieces that the rules below say.** It never drops one that the player
  passes over before the next jump.
- **The reserve at the cursor** is all the film that's held ahead of the playhead without a gap.

**Freezes**

- **Every stall after the first picture is listed as a freeze,** once. An earlier one is listed just
  if the rule for the first wait says so. A freeze ends when the film goes on, or the viewer pauses,
  leaves or makes a new jump.
- **A freeze has the right parts,** each with just the requests that count. If the player's two
  amounts are 0, it has one part, for the piece at the playhead.
- **A freeze is put down to an outage, quality or a jump as the rules below say.** If two requests
  would have given the same best picture, the proof lets either decide.
- **The evidence is true:** the dead time, the first part's silence and count of failures, and the
  request or jump that's named. But the proof doesn't settle which evidence an outage gets when it
  could be a failed line, a crawl or a late piece. That choice is only tested.

**Blame**

- **Quality is blamed only if a smaller version would have arrived in time at the measured speed.**
  That's a lower quality of the first part's piece, requested at the same moment as a real download
  and carried at that download's speed.
- **A long silence is always an outage.** That's one that's longer than a piece lasts, and fills most
  of the freeze or of its first part.
- **A request's quality, or a jump, is never blamed if the line failed afterward.** Nor is quality if
  a later request crawled, or if slow canceled requests that were made after it add up to a crawl.
  This covers only the requests that count for the first part.
- **A line that was plainly working is never blamed.** That's when all of these hold:
  - One request ran throughout the first part, and no later part had any silence.
  - No request for any of the freeze's pieces was slow.
  - The viewer had just jumped to that spot or continued from it, or else a smaller version of that
    one request would have come in time.
- **A jump that's blamed is one that the viewer made,** or else it's marked as continuing, which only
  a start above 0 can be.

**Lost rows**

- **A lost row is found just if, at some moment of a stall, the missing piece has no row** and a later
  piece has been requested since the last jump, or the start. The piece that's found is the first
  such. So a log in which every missing piece has a row gets no warning.

**Data**

- **Watched, discarded and still-waiting bytes add up exactly to the bytes downloaded,** at the end
  and at any moment before.
- **Each byte is in the right total,** down to the three kinds of discarded bytes. It's watched just
  if the screen showed that part of that very download. Otherwise it's waiting just if the player
  holds it ahead of the playhead.
- **Nothing that the viewer saw is called lost to jumps,** nor anything before the start's position.

The replay and the search for freezes are also proved to end without a crash. The other proofs hold
whenever the page gives an answer.

All else is **only tested**:

- **Reading the log.** The proofs start from what was read, and show only that each download is filed
  under its own piece and line, and that pauses, resumes and jumps are in order. It's tested that the
  cells are read rightly, that no row is lost, and that the downloads' order changes nothing. That
  includes refusing a piece length that's too fine, and the time of a download that takes none.
- **Telling a new jump from a repeated one,** which the rules for waits, freezes and blame rely on,
  and that a repeated jump changes no freeze.
- **That continuing gives the same waits and freezes** as a real jump from 0:00.
- **What the page says and draws.** That includes the summary's times, the wait to start and the
  failures of a start that's no freeze, showing the warning, a smaller version's time to spare, what a
  card says its dead time was made of and the failures that it counts there, which waits are called
  long or refilling, the reserve's graph, zooming and speed.

The replay, the parts, the reserve, the bytes, the warning and the wait to start are also compared
with a model that steps through each millisecond, from the film's beginning and from part-way through,
and the replay with a pretend player that knows when it froze, both with and without amounts. Page
tests read back the figures and drawings of sessions that were worked out by hand. Zooming by the
wheel has no test, since a test's wheel can't have Ctrl held.

**Speed.** test/large_logs.py opens eleven logs near the size limit in the built page. Seven have
10,800 to 78,000 jumps each, one has freezes of 120 parts, one has 50,000 pauses in a refill, one has
38,000 canceled requests, and one has 25,000 stalls for a piece with no row. It checks their verdicts
and totals, and times opening each, painting it and moving its cursor, against a log that has no
jumps. Ten appear in a second or two. The last, which fetches each of two pieces 13,250 times, takes 4
to 10 s, because each freeze reads all the requests for its piece. A log with 20,000 failed or
canceled requests and 20,000 pauses on one piece takes up to half a minute, and isn't in the script.
Where the ribbon has over 1,000 bands of one color in view, it leaves out some that are too thin to
see, until you zoom in.

## What was decided

The brief leaves these open, and a log doesn't record them.

- **Continuing part-way through** puts the playhead at the start's position, with nothing held. For
  waits, freezes and causes, a position above 0 is a jump there from 0:00, at the start and before any
  other press. So a jump to that position, before the film has moved on, is a repeated jump.
- **A freeze that's down to continuing** counts under Jump, but its card and the findings say
  "Continuing from 40:02", and not that the viewer jumped. If a real jump ends that freeze, they still
  say so. The verdict says "continuing part-way through" unless some freeze is down to a real jump.
- **The player waits** whenever the playhead is at a piece that isn't held. It needs the amount to
  start if the film hasn't moved since the start or the last jump, and else the amount to refill. The
  wait ends once there's some reserve, and that's at least the amount or reaches the film's end. A
  wait can begin or end in a pause. A jump ends it too, so a jump to a held piece plays at once, but a
  repeated jump changes nothing. Unpaused waiting is a stall.
- **A freeze has one part for each piece that's missing in turn.** The missing piece is the first,
  from the playhead on, that isn't held. A part's requests and silence are those that it would have
  as a freeze by itself, for its own piece.
- **Slow requests that were canceled add up.** Take those that count for one part. If their durations
  sum to more than a piece lasts, each of them crawled, in every rule that speaks of a crawl. Each
  adds its whole duration, even where it overlaps another or outlasts the part.
- **Dead time** is the silence of all the parts. But a part after the first is dead throughout if one
  of the requests that count for it crawled, or failed having run slower than the smallest quality
  needs. A freeze is an outage if more than half of it was dead time, and that's longer than a piece
  lasts. Otherwise it takes the cause and evidence that its first part would get as a freeze by itself.
  So a later part's failure or crawl changes the cause only through the dead time.
- **The cause** of a freeze of one part is the first of these that fits.
  1. An outage, if more than half of the freeze was silence, and that's longer than a piece lasts.
     Silence is all the time in the freeze when no request for the missing piece was under way. The
     card and the findings give its length, and how many requests for the piece failed, at any speed.
  2. An outage, if the line failed: a request for the piece failed, having run slower than the
     smallest quality needs. But a request that was made at or after the last such failure can still
     put the freeze down to quality, by the next rule. It can't put it down to a jump. The card and
     the findings count those failures, and the faster ones among the requests that count.
  3. Quality, if a smaller version would have come in time. But if a jump had just left less than a
     piece to play, and the line was keeping up with the quality, it's the jump. Of several requests,
     the one that would have given the best picture is judged, and the earliest of those that tie.
     This leaves out every request that was made earlier than one that crawled. The last to crawl can
     itself still put the freeze down to quality.
  4. An outage, if a request crawled: it ran slower than the smallest quality needs, for longer than a
     piece lasts, however it ended, or it's one of the canceled ones that add up to that. The card
     gives the first such request of which no smaller version would have come in time.
  5. A jump, if it left less than a piece to play, and the player asked for more within a piece's
     length of the freeze's start, or the freeze was over by then.
  6. Otherwise an outage.

  A step back through pieces that the player kept can only put a freeze off, so it's never blamed.
- **Each freeze is judged by itself,** even after a pause or a step back. So if the line crawls and
  the viewer pauses for a second, the freeze before can be an outage and the one after be put down to
  quality, since the piece is now needed later. Likewise, a step back hides the jump before it.
- **A long wait** is a jump's freeze that lasts more than 10 s in all. Its card and the findings call
  it one, and give the quality and speed of the longest-running request of any part, if there is one,
  and the earliest of any that tie. The card's advice is to pass it to the player team.
- **The requests that count** for a freeze are those for its piece that were made before it ended,
  and weren't over by the viewer's last jump. A failure of the line from before that jump counts
  only if one of those was already under way.
- **What a log can't tell** is whether a silence was a phone that was offline or a player that was
  stuck, or busy with other pieces. All are called outages. Nor can it tell a fast download that a
  lost signal cut off from one that timed out. So if only a short silence follows, and no slow
  failure or crawl, a lost signal can still be put down to quality or to a jump.
- **A lost row** is warned of when a stall is missing a piece that has no row at all, though a later
  piece was requested before that stall ended, and at or after the last jump before it, or the start.
  A repeated jump isn't the last jump. Straight after the verdict, the summary and the findings name
  the piece of the first such stall, and say that the log may be incomplete. The freezes, causes and
  totals are still those of the log as it stands. That's a limit: other lost rows go unnoticed.
- **The wait for the first picture** is shown apart. It's also a freeze if it fits the first cause and
  one of the requests that count failed, at any speed. Silence alone doesn't make it one. And it's a
  freeze if the line failed during it, or crawled. But a crawl, or a failure in a pause, isn't enough
  if a smaller version of any request that counts would have come before the pause ended, even one
  from before the crawl. A wait of several parts is a freeze if its first part would be one. So it is
  if its dead time makes it an outage, and a later part's request crawled, or failed at any speed.
- **A jump empties the player** if it then asks for the piece that it landed on, and asks again for
  any that had already arrived before the next such jump. Otherwise it's taken to keep what it had.
- **Such a jump drops only the pieces before the first that's passed over,** or all if none is. Take
  the requests from then until the next jump. The player passes over a piece that lies beyond the one
  that the jump landed on, and had arrived by the jump, if none of those requests is for it, and one
  for a piece beyond it was made later than the first for the landing piece. The player keeps
  whatever it held from that piece on, but nothing that an earlier jump dropped. For causes and
  repeated jumps, it's still a jump that emptied the player. A viewer who leaves or jumps before
  anything is passed over can still be shown a false outage.
- **A repeated jump,** to where the last one landed and before the film has moved on, changes
  nothing, unless it empties the player. So it isn't "the next jump" in the rule above.
- **What each jump drops is worked out as if both amounts were 0.** That's a limit. If the viewer
  repeats a jump while the player is refilling, unpaused, the film is taken to have moved on, so the
  repeat is "the next jump" there. The requests after it then have no say in what the first jump
  kept, which can show a false outage or hide a freeze.
- **A download that takes no time** arrives at the time that its row gives, and its speed is worked
  out from one millisecond. If there's a jump at that moment, it's requested and arrives after the
  jump, which doesn't drop it. No wait begins for it, so a jump to that piece plays at once, whatever
  the amount to start. If it comes just as a part ends, it counts for that part, unless a jump ended
  it. A failed or canceled request that takes no time is read as lasting a millisecond.
- **Of two copies of a piece,** the later to arrive is played, or the later to be requested if they
  arrive together. Presses in the same millisecond happen in the order of their rows.
- **The measured speed** is one download's bytes over its whole time. So a download that hangs and
  then finishes looks like a slow line, and so do several that run at once.
- **A smaller version's size** is the real piece's, scaled by bit rate. If the real one never
  finished, it's the size that the bit rate implies for that piece's own length, and counts only if
  more than that came through.
- **Bytes** are spread evenly over a piece, count once however often they're watched, and are counted
  when their download ends. What's held ahead of the playhead is waiting. The rest of a whole
  download was "fetched again" if a newer copy came or that part was seen from another, and is
  otherwise "lost to jumps". All before the start's position was seen in an earlier sitting, so
  there it's "fetched again". A GB is 10⁹ bytes, and its price starts at ₦500, which you can change.

## The code

In site/src, rules/ rebuilds a session, logs/ reads logs and writes the samples, and charts/ works
out the drawings. None of those has any state. rules/causes.stet is the list of causes again, for the
proofs alone, so a change to a cause goes there and in blame.stet. rules/waiting.stet is the same for
playback.stet's waiting. rules/parts.stet cuts a stall into parts. rules/emptying.stet finds the
jumps that empty the player, and rules/drops.stet what each drops. rules/lost_rows.stet looks for a
lost row. desk.stet, focus.stet and moment.stet hold the open session, the zoom and the cursor, and
views/ draws them.

The page uses Stet's look, data_table, code_view's field, gestures, uploads, icons, dialog, menus,
tabs, toasts, tooltips and shortcuts. Of zoomable it uses only the buttons, because that magnifies a
picture both ways, and these panes stretch one axis and redraw their labels. It leaves extra/panes,
because the ribbon has to touch both panes where a divider would go, and range_slider, because two
thumbs can't pick a few seconds out of hours.
