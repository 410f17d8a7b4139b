#!/usr/bin/env python3
"""Opens logs near the size limit in the built page, and checks its answers and its time.

Each log that's full of jumps or refills is timed against one that has none, in processor time, so
that neither a slow machine nor a busy one decides the result.
"""
import functools
import http.server
import json
import os
import sys
import threading
from dataclasses import dataclass

sys.dont_write_bytecode = True
from support.chromium import Chromium

LARGEST_LOG = 1_500_000
SIZE = 1_000_000  # The bytes in a download.
NEVER_FROZE = "The film never froze."


@dataclass
class Log:
    title: str
    film: str
    rows: list
    verdict: str
    watched: int
    downloaded: int

    # The most that it may take, where opening the log that has no jumps takes 1.
    to_open: float = 6
    to_move: float = 2

    start: str = "start,0"

    def text(self):
        heading = [f"film,{self.title},{self.film}", "quality,240p,200", self.start]
        return "\n".join(heading + self.rows)


def seconds(ms):
    return f"{ms // 1000}.{ms % 1000:03}".rstrip("0").rstrip(".")


def download(requested, finished, piece):
    return f"download,{seconds(requested)},{seconds(finished)},{piece},240p,{SIZE}"


def jump(at, to):
    return f"jump,{seconds(at)},{seconds(to)}"


def end(at):
    return f"end,{seconds(at)}"


def all_down_to_jumps(count, time):
    return f"It froze {count} times, for {time} in all. All of that was down to the viewer's jumps."


def no_jumps():
    """Each piece is requested half a second before it's needed."""
    count = 36_000
    rows = [download(i * 1000, i * 1000 + 500, i) for i in range(count)]
    rows.append(end(count * 1000 + 500))
    return Log("No jumps", "12:00:00,1", rows, NEVER_FROZE, count * SIZE, count * SIZE)


def skips_ahead():
    """Each jump lands on a new piece, which comes after 0.6 s and is left with 0.1 s unplayed."""
    count = 25_000
    rows = [download(i * 1000, i * 1000 + 600, i * 2) for i in range(count)]
    rows += [jump(i * 1000, i * 1000) for i in range(1, count)] + [end(count * 1000)]
    verdict = all_down_to_jumps(count - 1, "4 h 9 min")
    return Log("Skips ahead", "12:00:00,0.5", rows, verdict, count * SIZE * 4 // 5, count * SIZE)


def scrubs_a_held_film():
    """The whole film comes at once, and the viewer sees half a second at each of ten places."""
    count, jumps = 20_000, 52_000
    rows = [download(0, 1000, i) for i in range(count)]
    rows += [jump(1000 + i * 500, i % 10 * 100_000) for i in range(jumps)]
    rows.append(end(1000 + jumps * 500))
    return Log("Scrubs a held film", f"{count},1", rows, NEVER_FROZE, 5 * SIZE, count * SIZE)


def scrubs_one_piece():
    """The film is one piece, with a byte for each 10 ms. Each jump shows a new 50 ms of it."""
    jumps = 78_000
    rows = [download(0, 1000, 0)]
    rows += [jump(1000 + i * 50, i * 7 % jumps * 100) for i in range(jumps)]
    rows.append(end(1000 + jumps * 50))
    return Log("Scrubs one piece", "10000,10000", rows, NEVER_FROZE, jumps * 5, SIZE)


def fetches_again(pieces, **limits):
    """The viewer goes round and round the film, and sees a quarter of each piece once it comes."""
    count = 26_500
    rows = [download(i * 1500, i * 1500 + 500, i % pieces) for i in range(count)]
    rows += [jump(i * 1500, i % pieces * 4000) for i in range(1, count)] + [end(count * 1500)]
    verdict = all_down_to_jumps(count - 1, "3 h 40 min")
    title, film = f"Fetches {pieces} pieces again", f"{pieces * 4},4"
    return Log(title, film, rows, verdict, count * SIZE // 4, count * SIZE, **limits)


def keeps_its_reserve():
    """The film's second half comes at once. The viewer steps back through the first, a piece at a
    time, and the player fetches that piece and then the film's last again, keeping all between."""
    steps, count = 10_800, 21_600
    rows = [download(0, 1000, piece) for piece in range(steps, count)]
    for i in range(steps):
        at, piece = 2000 + i * 1000, steps - 1 - i
        rows += [jump(at, piece * 1000), download(at, at + 500, piece)]
        rows.append(download(at + 500, at + 600, count - 1))
    rows.append(end(2000 + steps * 1000))
    verdict = all_down_to_jumps(steps - 1, "1 h 30 min")
    watched, downloaded = steps * SIZE // 2, (count + steps) * SIZE
    return Log("Keeps its reserve", f"{count},1", rows, verdict, watched, downloaded)


def all_down_to_outages(count, time):
    return f"It froze {count} times, for {time} in all. All of that was down to the connection."


def refills_a_minute():
    """Half a second of film comes each second, so each freeze has 120 parts and lasts 119.5 s."""
    count = 239 * 150
    rows = ["player,60,60"] + [download(i * 1000, i * 1000 + 1000, i) for i in range(count)]
    rows.append(end(count * 1000 + 500))
    verdict = all_down_to_outages(149, "4 h 56 min")
    return Log("Refills a minute", "12:00:00,0.5", rows, verdict, count * SIZE, count * SIZE)


def pauses_in_a_refill():
    """The player holds 119 of the 120 pieces that it needs, and the viewer pauses twice a second."""
    pauses = 50_000
    rows = ["player,0,60", download(0, 1000, 0)] + [download(0, 2000, i) for i in range(1, 120)]
    for at in range(3000, 3000 + pauses * 500, 500):
        rows += [f"pause,{seconds(at)}", f"resume,{seconds(at + 250)}"]
    rows.append(end(3000 + pauses * 500))
    verdict = all_down_to_outages(pauses + 1, "3 h 28 min")
    return Log("Pauses in a refill", "12:00:00,0.5", rows, verdict, SIZE, 120 * SIZE)


def continues_and_steps_back():
    """The viewer continues from the last piece, and steps back through the rest, a piece at a time.
    Each comes after 0.5 s, and half of it is seen again."""
    count = 25_000
    rows = [download(i * 1000, i * 1000 + 500, count - 1 - i) for i in range(count)]
    rows += [jump(i * 1000, (count - 1 - i) * 1000) for i in range(1, count)] + [end(count * 1000)]
    verdict = all_down_to_jumps(count - 1, "3 h 28 min")
    title, start = "Continues and steps back", f"start,0,{count - 1}"
    return Log(title, f"{count},1", rows, verdict, count * SIZE // 2, count * SIZE, start=start)


def gives_up_each_second():
    """The line is dead from the start, and the player cancels each request after a second."""
    count = 38_000
    rows = [f"download,{i},{i + 1},0,240p,0,canceled" for i in range(count)]
    rows += [download(count * 1000, count * 1000 + 1000, 0), end(count * 1000 + 5000)]
    verdict = "It froze once, for 10 h 33 min. All of that was down to the connection."
    return Log("Gives up each second", "12:00:00,4", rows, verdict, SIZE, SIZE)


def stalls_without_a_row():
    """The viewer jumps to a piece that has no row, and pauses twice a second. All those before it
    come in no time, and each stall has them searched for a later piece."""
    count, pauses = 25_000, 25_000
    rows = [download(0, 0, 0), jump(1000, count * 1000)]
    rows += [download(1000, 1000, piece) for piece in range(1, count)]
    for at in range(2000, 2000 + pauses * 500, 500):
        rows += [f"pause,{seconds(at)}", f"resume,{seconds(at + 250)}"]
    rows.append(end(2000 + pauses * 500))
    verdict = all_down_to_jumps(pauses + 1, "1 h 44 min")
    return Log("Stalls without a row", "12:00:00,1", rows, verdict, SIZE, count * SIZE)


HARD_LOGS = [
    gives_up_each_second(),
    stalls_without_a_row(),
    refills_a_minute(),
    pauses_in_a_refill(),
    skips_ahead(),
    scrubs_a_held_film(),
    scrubs_one_piece(),
    keeps_its_reserve(),
    continues_and_steps_back(),
    fetches_again(1500),
    # Each stretch and each freeze reads all the downloads of its piece, and here those are 13,250.
    # That takes about 11 in an optimized build, and 26 in the development build that's tested.
    fetches_again(2, to_open=70),
]


def time_log(browser, address, log):
    """Gives the time taken to open the log, the same with its painting, and to move the cursor."""
    source = log.text()
    assert 0.9 * LARGEST_LOG < len(source) <= LARGEST_LOG, f"{log.title} has {len(source)} bytes"
    browser.call("Page.navigate", url=address)
    browser.run("await until(() => document.readyState == 'complete' && text('.verdict'))")
    before = browser.work_with_painting()
    shown, to_open = browser.run(f"""
      const chosen = new DataTransfer(), input = document.querySelector('input[type=file]');
      chosen.items.add(new File([{json.dumps(source)}], 'log.csv'));
      input.files = chosen.files;
      input.dispatchEvent(new Event('change', {{ bubbles: true }}));
      await until(() => text('h1') == {json.dumps(log.title)});
      return ['.verdict', '.sums .fate-watched dd', '.sums .total dd'].map(text);
    """)
    to_show = browser.work_with_painting() - before
    expected = [log.verdict, f"{log.watched:,} B", f"{log.downloaded:,} B"]
    assert shown == expected, f"{log.title}: the page says {shown}, and not {expected}"
    _, to_move = browser.run("""
      const slider = document.querySelector('[aria-label=Moment]'), before = text('.phone .time');
      slider.value = slider.max - 1;
      slider.dispatchEvent(new Event('input', { bubbles: true }));
      await until(() => text('.phone .time') != before);
    """)
    times = f"{to_open:.2f} s to open, {to_show:.2f} s with painting, {to_move:.2f} s to move"
    print(f"{log.title}: {times}", flush=True)
    return to_open, to_show, to_move


class QuietHandler(http.server.SimpleHTTPRequestHandler):
    def log_message(self, *_):
        pass


def main():
    handler = functools.partial(QuietHandler, directory=os.environ["SITE"])
    server = http.server.ThreadingHTTPServer(("127.0.0.1", 0), handler)
    threading.Thread(target=server.serve_forever, daemon=True).start()
    address = f"http://127.0.0.1:{server.server_port}/"
    with Chromium() as browser:
        unit, painted_unit, _ = time_log(browser, address, no_jumps())
        assert unit < 10, "The log that has no jumps is too slow to open."
        for log in HARD_LOGS:
            to_open, to_show, to_move = time_log(browser, address, log)
            assert to_open <= log.to_open * unit, f"{log.title} is too slow to open."
            assert to_show <= log.to_open * painted_unit, f"{log.title} is too slow to paint."
            assert to_move <= log.to_move * unit, f"{log.title} is too slow to move about in."


main()
