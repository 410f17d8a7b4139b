# Why the Film Stalled

This page is for a support engineer whose customer says that a film kept freezing. You give it the
log of that viewing, which lists the pieces of film that were downloaded and the viewer's pauses and
jumps. It rebuilds what the viewer saw, and puts each freeze down to an outage, a jump, or a picture
quality that was too high for the connection. It also totals the data that was bought but never
watched. It runs in the browser, and a log is neither sent nor saved.

## Running it

The page is written in Stet. Run these commands from this folder.

    stet run --watch    # serves it at http://127.0.0.1:8080
    stet test           # needs Node 22.15 or later, and Chromium
    stet test --scripts # also times the largest logs, and needs Python 3
    stet prove          # proves the rules
    stet release        # writes the site to site/dist

## Answering a complaint

The page opens on a made-up sample. You can open or drop a log's file, or paste its text. To try
that, press **Paste or edit**, replace the text with this log, and press **Rebuild the session**.

```csv
film,Eko Bridge,1:38:00,4
note,The film kept freezing
quality,240p,200
quality,720p,2000
start,20:00:00
download,20:00:00,20:00:01,0,240p,100000
download,20:00:01,20:00:09,1,720p,1000000
download,20:00:09,20:00:19,2,240p,5000,failed
download,20:00:19,20:00:20,2,240p,100000
jump,20:00:22,10:00
download,20:00:22,20:00:24,150,240p,100000
end,20:00:27
```

The summary at the top gives the verdict. Each freeze has a numbered flag, and picking one shows a
card with its evidence and some advice. **Copy findings** gives you this text for the ticket.

```text
Eko Bridge, 20:00:00 to 20:00:27
It froze 3 times, for 13.0 s in all. Most of that was down to the connection.
The wait to start was 1.0 s.

1. Quality too high: 4.0 s from 20:00:05, at 0:04 in the film. The player asked for piece 1 in 720p, and the line carried 1.0 Mbit/s. At that speed, 240p would have arrived with 3.2 s to spare. The film went on once the piece arrived.
2. Outage: 7.0 s from 20:00:13, at 0:08 in the film. 1 request for piece 2 failed. The film went on once the piece arrived.
3. Jump: 2.0 s from 20:00:22, at 10:00 in the film. The jump from 0:10 to 10:00 left nothing in reserve. The film went on once the piece arrived.

Of 1.3 MB downloaded, 1.2 MB was watched, 55 kB was discarded and 25 kB was still waiting.
What was never watched cost ₦0.04, at ₦500 per GB.
```

To look closer, use the two panes. The upper one runs by the clock, and shows how much film was
ready to play. The lower one runs by position in the film. The ribbon between them joins each moment
to the frame that was showing, so a freeze narrows to a point and a jump leaves a gap. Zoom either
pane, by a double click, a pinch or Ctrl and the wheel, and the other follows. A flag marked "+2"
hides two more until you zoom in. Point at a moment, or replay the session, and the phone shows what
the viewer saw.

## What is proved, and what is only tested

These three promises are **proved** for every session.

- Playback never advances into a piece that hasn't arrived.
- Watched, discarded and still-waiting bytes add up exactly to the bytes downloaded, at the end and
  at any moment before.
- Quality is blamed only if a smaller version would have arrived in time at the measured speed.

It's also proved that the page follows [the rules](#the-rules) for playback, freezes, causes, lost
rows and bytes, apart from what's in the next list. The proofs can't show that those rules match the
viewer's real player, so read [the limits](#limits) too. Rebuilding the viewing and finding the
freezes are proved to end without a crash. The other proofs hold whenever the page gives an answer.

The rest is **only tested**.

- **Reading the log** is tested, including what's refused, that no row is lost, and that the order
  of the downloads changes nothing. The proofs start from what was read. Of the reading, they show
  only that each download is filed under its own piece and row, and that the viewer's presses are in
  order.
- **Telling a new jump from a repeated one** is tested, and the proved rules rely on it. It's also
  only tested that a repeat changes no freeze, and that a viewer who continues part-way through gets
  the same waits and freezes as one who jumps there.
- **Some choices** are tested. The proofs let either of two equally good requests decide a cause,
  and either of two copies with the same times be played. They show that an outage's evidence is
  true, but not which is given when there's more than one kind or request to choose from.
- **All that the page says and draws** is tested, on sessions that were worked out by hand. That
  includes the summary's times and all of [what the page reports](#what-the-page-reports). Zooming
  by the wheel has no test, since a test's wheel can't have Ctrl held.
- **Speed** is tested by test/large_logs.py, which opens eleven hard logs near the size limit in the
  built page. It checks their verdicts and totals, and times them against an easy log.

The tests also compare the page's answers on random sessions with a model that steps through each
millisecond, and with a pretend player that knows when it froze.

## The log

A film is cut into *pieces* of one length, counted from 0. Each line of a log is a row, whose first
cell gives its kind. Rows can come in any order, with commas or tabs between their cells. A line
that begins with `#` is a comment.

| Row | Its other cells |
|-|-|
| `film` | title, length, seconds in a piece |
| `quality` | name, kbit/s |
| `player` | seconds to start, seconds to refill |
| `start` | time of day, and a position in the film if the viewer continued from there |
| `end`, `pause`, `resume` | time of day |
| `download` | time requested, time finished, piece, quality, bytes, and `failed` or `canceled` if it didn't arrive |
| `jump` | time of day, position in the film |
| `note` | anything, such as the complaint |

- Times and positions are written like `20:41:07.250`, `40:00` or `4.5`. One colon means minutes and
  seconds, so `start,08:00` is eight minutes past midnight. A session can cross midnight.
- Digits finer than a millisecond are dropped. But in a piece's length they're refused, so write
  `4.171` or `4.171000` for `4.170833`.
- A log may have one `player` row, such as `player,2.5,5`. Its two *amounts* say how much film the
  player builds up before it plays. Each is a plain number of seconds from 0 to 60, to the
  millisecond, so `0:05` and `2.5001` are refused. Without the row, both are 0.
- A viewer who *continues* from an earlier sitting has a row like `start,20:00:00,40:00`. The
  position must be before the film's end, and without one it's 0.
- Each `download` row is one *request*, so a row that's there twice is counted twice. A download
  that arrived with 0 bytes plays. A failed or canceled one that takes no time is read as lasting a
  millisecond.
- Pauses, resumes and jumps in the same millisecond happen in the order of their rows. So a `resume`
  above its `pause`, with the same time, leaves the film paused.

## The rules

The brief in SPEC.md leaves most of this open, so these are decisions.

### Playing and waiting

The *line* is the viewer's connection, and the *playhead* is their position in the film. The player
*holds* a piece that has arrived, until a jump drops it. The *reserve* is all the film that's held
ahead of the playhead without a gap.

- Playback is rebuilt for the whole session. It begins at the start's position, with nothing held.
  Only playing and the viewer's jumps move the playhead, and every jump does.
- The film plays unless it's over, the viewer has paused it, or the player is waiting.
- Of two copies of a piece, the later to arrive is played, or the later to be requested if they
  arrive together. Of two with the same times, the larger is played.
- The player begins to *wait* just when the playhead is at a piece that it doesn't hold. It then
  needs the amount to start if the film hasn't moved since the start or the last jump, and else the
  amount to refill.
- The wait ends just when there's some reserve, and that's at least the amount or reaches the film's
  end. A wait can begin or end in a pause, but a pause doesn't end it. A jump does, so a jump to a
  held piece plays at once, whatever the amount to start.
- A download that takes no time arrives at the time that its row gives. If there's a jump at that
  moment, it's requested and arrives after the jump, which doesn't drop it. No wait begins for it.

### Jumps

- A jump *empties* the player if the player then asks for the piece that it landed on, and asks
  again for any that had already arrived, before the next such jump. Otherwise it keeps what it had.
- A *repeated* jump goes to where the last one landed, before the film has moved on. Unless it
  empties the player, it changes nothing, so it's never "the last jump" or "the next jump" in these
  rules.
- A jump that empties the player *drops* only the pieces before the first that's passed over, or all
  if none is. The player keeps whatever it held from that piece on, but nothing that an earlier jump
  dropped. For the other rules, it's still a jump that emptied the player.
- To see what's *passed over*, take the requests from then until the next jump. The piece must lie
  beyond the one that the jump landed on, and have arrived by the jump. None of the requests is for
  it, and one for a piece beyond it was made later than the first for the landing piece.
- For waits, freezes and causes, continuing from a position above 0 is a jump there from 0:00, at
  the start and before any other press. It's the only jump that can be blamed though the viewer
  didn't make it.

### Freezes and their parts

A *stall* is time when the player is waiting and the film isn't paused. It ends when the film goes
on, or the viewer pauses, jumps or leaves. Every stall after the first picture is listed once, as a
*freeze*. An earlier one has [a rule of its own](#the-first-wait).

The *missing piece* is the first, from the playhead on, that isn't held. A stall has one *part* for
each piece that's missing in turn. If both amounts are 0, it has just one, for the playhead's piece.
These words are each about one part.

- The requests that *count* are those for its piece that were made before it ended, and weren't over
  by the last jump. One that takes no time, and comes just as the part ends, counts unless a jump
  ended the part.
- *Silence* is all the time when no request for its piece was under way.
- A request's *measured speed* is its bytes over its whole time, or over a millisecond if it took no
  time. It's *slow* if that's less than the smallest quality needs.
- *The line failed* if a request that counts was slow and failed. A slow failure from before the
  last jump is included only if a request that counts was already under way.
- A request that counts *crawled* if it was slow for longer than a piece lasts, however it ended.
  Slow ones that were canceled add up: if their durations sum to more than a piece lasts, each of
  them crawled. Each adds its whole duration, even where it overlaps another or outlasts the part.
- A *smaller version* of a request is its piece in a lower quality, requested at the same moment and
  carried at its measured speed. Its size is the real piece's, scaled by bit rate. If the real one
  never finished, it's the size that the bit rate implies for that piece's own length, and is used
  only if more than that came through. It's *in time* if it would have come by the part's beginning.

### Causes

A freeze's *dead time* is the silence of all its parts. But a part after the first is dead
throughout if a request that counts for it crawled, or was slow and failed. A freeze is an
**outage** if more than half of it was dead time, and that's longer than a piece lasts.

Otherwise only its first part matters, and the cause is the first of these six that fits.

1. It's an **outage** if more than half of the part was silence, and that's longer than a piece
   lasts. The evidence is that length, and how many of the requests that count failed, at any speed.
2. It's an **outage** if the line failed, unless the next cause fits. The evidence is the number of
   those failures, and of the faster ones among the requests that count.
3. It's **quality** if a smaller version of a request that counts would have come in time. This
   leaves out any request that was made before the line last failed, or earlier than one that
   crawled. Of the rest, the one that would have given the best picture is judged, or the earliest
   of those that tie. But the quality is *excused* if the last jump left less than a piece to play,
   and that request's speed was enough for its quality.
4. It's an **outage** if a request crawled, unless the quality was excused. The evidence is the
   first crawl of which no smaller version would have come in time.
5. It's a **jump** if the last one left less than a piece to play, and either that excused the
   quality or the player was prompt. It was prompt if it asked for the piece within a piece's length
   of the part's beginning, or the part was over by then.
6. Otherwise it's an **outage**.

A step back through pieces that the player kept can only put a freeze off, so it's never blamed, and
excuses nothing.

It follows that a line which was plainly working is never blamed. That's when one request ran
throughout the first part, no later part had any silence, and no request for any of the freeze's
pieces was slow. The viewer must also have just jumped to that spot or continued from it, or else a
smaller version of that one request would have come in time.

### The first wait

The *first wait* is the wait for the first picture. Silence alone doesn't make it a freeze. A stall
in it is a freeze just if one of these is so.

- Its first part fits the first cause, and a request that counts failed, at any speed.
- The line failed during its first part.
- A request that counts for its first part crawled, or was slow and failed in a pause before it. But
  that isn't enough if a smaller version of any request that counts would have come in time.
- Its dead time makes it an outage, and a later part's request crawled, or failed at any speed.

### Lost rows

A row is taken to be lost just if a stall's missing piece has no row at all, though a later piece
was requested before that stall ended, and at or after the last jump or the start. The piece that's
found is the first such stall's.

### Bytes

Bytes are counted when their download ends, and are spread evenly over its piece.

- A byte is *watched* just if the screen showed that part of that very download. It counts once,
  however often it's shown.
- Otherwise it's *still waiting* just if the player holds it ahead of the playhead.
- The rest are *discarded*. They're "never finished" if their download never arrived. They were
  "fetched again" if a newer copy came, or that part of the film was seen from another copy, or lies
  before the start's position and so was seen in an earlier sitting. All others were "lost to
  jumps".

### What the page reports

- If the film started, the summary and the findings give the wait to start. If it didn't, the
  verdict gives the time waited. Both leave out pauses. If there's no picture and no freeze, the
  card and the findings count every request that failed, for any piece and at any time.
- Straight after the verdict, the summary and the findings name the piece of a lost row, and say
  that the log may be incomplete. The freezes, causes and totals are still those of the log as it
  stands.
- If the start's position is above 0, they say "Continued from 40:00." A freeze that's down to
  continuing counts under Jump, but is told as "Continuing from 40:02", and not as the viewer's
  jump. A real jump that ends it is still mentioned. The verdict says "continuing part-way through"
  unless some freeze is down to a real jump.
- If either amount is above 0, the summary and the findings give both, and the reserve's graph marks
  them. Where a freeze has some reserve, it's striped, and the phone says "Refilling". In a first
  wait that isn't a freeze, the phone still says "Starting".
- A *long wait* is a jump's freeze that lasts more than 10 s in all. Its card and the findings call
  it one, and give the quality and speed of the longest-running request of any part, if there is
  one, or the earliest of any that tie. The card's advice is to pass it to the player team.
- A card's chart has each part's last six requests, and any whose speed is the evidence for the
  cause. Each is called late from when its own part began.
- A GB is 10⁹ bytes. Its price starts at ₦500, and you can change it.

## Limits

- A log can be up to 1.5 MB, last up to 12 hours, and have at most 20 qualities. A piece lasts at
  least half a second.
- A piece's length that had to be rounded can put a late position in the wrong piece.
- What a jump drops is a guess, and a wrong guess can show a freeze that never happened. So a viewer
  who leaves or jumps before anything is passed over can be shown a false outage.
- What a jump drops is worked out as if both amounts were 0. If the viewer repeats a jump while the
  player is refilling, unpaused, the film is taken to have moved on. The requests after the repeat
  then have no say in what the first jump kept, which can show a false outage or hide a freeze.
- A player that loses its reserve without a jump hides that freeze.
- A log can't tell whether a silence was a phone that was offline, or a player that was stuck or
  busy with other pieces. All are called outages.
- Nor can it tell a fast download that a lost signal cut off from one that timed out. If only a
  short silence follows, and no slow failure or crawl, a lost signal can be put down to quality or a
  jump.
- A download that hangs and then finishes looks like a slow line, and so do several that run at
  once.
- Each freeze is judged by itself. If the line crawls and the viewer pauses for a second, the freeze
  before can be an outage and the one after be put down to quality, since the piece is now needed
  later. Likewise, a step back hides the jump before it.
- A lost row that doesn't fit its rule goes unnoticed.
- "The piece came too late" is also said of a piece that never came.
- The chart can leave out the request that a long wait's card names.
- A start at 0.5 s is called "Continued from 0:00."
- Opening another log or a sample replaces one that was pasted or edited, with no warning and no way
  back.
- The editor opens without the focus in its field, and Escape after a fault discards its text.
- Dropping the same faulty file again, after editing it, does nothing.
- Where the ribbon has over 1,000 bands of one color in view, it leaves out some that are too thin
  to see, until you zoom in.
- Most of the largest logs appear in a second or two, but each freeze reads all the requests for its
  piece. A log that fetches each of two pieces 13,250 times takes 4 to 10 s. One with 20,000 failed
  or canceled requests and 20,000 pauses on one piece takes up to half a minute, and isn't in the
  script.
- Stet's pages are experimental. This one has only been tried in Chromium, and only on made-up logs.

## The code

In site/src, logs/ reads logs and writes the samples, rules/ rebuilds a session, charts/ works out
the drawings, and wording.stet and report.stet write the sentences. None of those has any state.
desk.stet, focus.stet and moment.stet hold the open session, the zoom and the cursor, and views/
draws them.

| The rules for | Are in rules/ |
|-|-|
| Playing and waiting | playback, reserve, same_moment |
| Jumps | emptying, drops |
| Freezes and their parts | find_freezes, freeze, stalls, parts, silence, trouble, what_if |
| Causes | blame, dead_time |
| The first wait | first_wait |
| Lost rows | lost_rows |
| Bytes | ledger |

Three files there say the rules again, for the proofs alone: waiting.stet for waits, causes.stet for
causes, and harms.stet for what always holds of them. So a change to a cause goes in both blame.stet
and causes.stet. Keep those files, and the tests' model, apart from the code that they check.

A test goes beside the file that it's about, so blame.stet's are in blame.tests, and a view's page
tests are in views/. Helpers that several files of tests use go in testing/.

The page uses Stet's look, data_table, code_view's field, gestures, uploads, icons, dialog, menus,
tabs, toasts, tooltips and shortcuts. Of zoomable it uses only the buttons, because that magnifies a
picture both ways, and these panes stretch one axis and redraw their labels. It leaves extra/panes,
because the ribbon has to touch both panes where a divider would go, and range_slider, because two
thumbs can't pick a few seconds out of hours.
