import widgets/dialog
import widgets/shortcuts { Command }
import ../focus
import ../moment

pub type Shortcut = next | previous | frame | show_all | replay

pub const commands: List<Command<Shortcut>> = [
  Command { id: Shortcut.next, label: "Next freeze", keys: "n" },
  Command { id: Shortcut.previous, label: "Previous freeze", keys: "p" },
  Command { id: Shortcut.frame, label: "Zoom to the freeze", keys: "z" },
  Command { id: Shortcut.show_all, label: "Show the whole session", keys: "a" },
  Command { id: Shortcut.replay, label: "Start or stop the replay", keys: "r" },
]

pub fn run_shortcut(shortcut: Shortcut) {
  match shortcut {
    :next => focus.step(1)
    :previous => focus.step(-1)
    :frame => focus.frame_chosen()
    :show_all => focus.show_all()
    :replay => moment.toggle_replay()
  }
}

pub view Help(on.close) {
  <dialog.Dialog class="help" aria-label="How it works" on.close={on.close()}>
    // Focus on the Close button would scroll the start of the help out of sight.
    <h2 tabindex="-1" autofocus>"How it works"</h2>
    <p>
      "A film comes in short pieces. The page plays them back as the log says they arrived, and "
      "the picture freezes whenever the playhead reaches one that hasn't. "
      "A download that takes no time arrives at the time that its row gives, after any jump at that moment. "
      "The scene on the phone only stands in for the film."
    </p>
    <p>
      "If the “start” row has a position, the viewer continued from there, with nothing held from last time. "
      "Waits and freezes are as if they had jumped there from 0:00, so a freeze that's down to continuing counts under Jump. "
      "The film before that position was seen already, so what's wasted there is “fetched again”, and not “lost to jumps”."
    </p>
    <p>
      "With a “player” row, a frozen film waits until the reserve reaches an amount, or the film's end. "
      "That's the amount to start if the film hasn't moved since the start or the last jump, and else the amount to refill. "
      "A jump ends the wait, unless it only repeats the last one. "
      "A freeze is striped where the player already holds some film, and is refilling."
    </p>
    <p>
      "After a jump, a player that asks for the piece where it landed, and again for any that it had, "
      "is taken to have dropped what it held. If it goes on beyond some pieces that it had, without "
      "asking for them, it keeps all from the first of those on. "
      "A viewer who leaves or jumps before then can be shown a false outage. "
      "What a jump drops is worked out as if both amounts were 0."
    </p>
    <p>
      "A freeze has one part for each piece that's missing in turn. "
      "Its dead time is the time with no request for the missing piece under way, "
      "and all of any later part in which a request crawled, or failed having run slower than the smallest quality needs. "
      "It's an outage if that's more than half of the freeze, and longer than a piece lasts."
    </p>
    <p>
      "Otherwise its first part is judged as a freeze by itself, by the first of these that fits."
    </p>
    <dl class="causes">
      <dt class="keyed cause-outage">"Outage: silence"</dt>
      <dd>
        "The time with no request for the piece under way adds up to more than half of the freeze, and to longer than a piece lasts."
      </dd>
      <dt class="keyed cause-outage">"Outage: a failed line"</dt>
      <dd>
        "A request for the piece failed, having run slower than the smallest quality needs. "
        "Only a request made at or after the last such failure can still put the freeze down to quality."
      </dd>
      <dt class="keyed cause-quality">"Quality too high"</dt>
      <dd>
        "A smaller version of the piece, requested at the same moment and carried at the same speed, would have come in time. "
        "But just after a jump, on a line that was keeping up, it's the jump. "
        "A request is left out if a later one crawled."
      </dd>
      <dt class="keyed cause-outage">"Outage: a slow line"</dt>
      <dd>
        "A request crawled: it ran too slowly for even the smallest quality, for longer than a piece lasts, however it ended. "
        "Slow requests that were canceled add up: if those for one part last longer than a piece in all, each of them crawled."
      </dd>
      <dt class="keyed cause-jump">"Jump"</dt>
      <dd>
        "The viewer jumped to, or continued from, where there was less than one piece to play, and the player asked for more promptly. "
        "If the whole freeze lasts more than 10 s, it's called a long wait, to pass to the player team."
      </dd>
      <dt class="keyed cause-outage">"Outage: anything else"</dt>
      <dd>"Nothing was asked for in time."</dd>
    </dl>
    <p>
      "The wait for the first picture is a freeze only if the line failed or crawled in its first part, or if that fits "
      "the first cause and a request failed, at any speed. "
      "It's also one if its dead time makes it an outage, and a later part's request crawled, or failed at any speed. "
      "Freeze or not, the findings give that wait. If the film never started and there's no freeze, they count every request that failed."
    </p>
    <p>
      "The summary warns that the log may be incomplete if the film waits for a piece that has no row at all, "
      "though a later piece was requested since the last jump, or the start, and before that wait ended. "
      "Other lost rows go unnoticed."
    </p>
    <h3>"Keys"</h3>
    <shortcuts.Sheet commands={commands}/>
    <p class="muted">"When a pane has the focus, ← and → pan it, and + and − zoom it."</p>
    <footer><button on.click={on.close()}>"Close"</button></footer>
  </dialog.Dialog>
}
