import ../desk
import ../units

// Where every downloaded byte went, and what that cost.
pub view DataCard() {
  live ledger = desk.analysis.ledger

  <section class="panel data-card" aria-label="Where the data went">
    <h2>"Where the data went"</h2>
    <div class="data-bar" aria-hidden="true">
      <span class="fate-watched" style.flex-grow="{@ledger.watched}"></span>
      <span class="fate-discarded" style.flex-grow="{@ledger.discarded()}"></span>
      <span class="fate-waiting" style.flex-grow="{@ledger.waiting}"></span>
    </div>
    <dl class="sums">
      <Sum class="fate-watched keyed-term" label="Watched" bytes={@ledger.watched}/>
      <Sum class="fate-discarded keyed-term" label="Discarded" bytes={@ledger.discarded()}/>
      <Sum class="part" label="Lost to jumps" bytes={@ledger.skipped}/>
      <Sum class="part" label="Fetched again" bytes={@ledger.replaced}/>
      <Sum class="part" label="Never finished" bytes={@ledger.unfinished}/>
      <Sum class="fate-waiting keyed-term" label="Still waiting" bytes={@ledger.waiting}/>
      <Sum class="total" label="Downloaded" bytes={@ledger.total()}/>
    </dl>
    <p class="cost">
      <strong>{units.naira(@ledger.unwatched(), desk.price)}</strong>
      " of the {units.naira(@ledger.total(), desk.price)} spent on data bought nothing that was watched."
    </p>
    <label class="price">
      "Naira per GB"
      <input inputmode="numeric" value={desk.price} on.change={desk.set_price(value)}/>
    </label>
  </section>
}

view Sum(label: Str, bytes: Int, ...div) {
  <div ...>
    <dt>{label}</dt>
    <dd>"{bytes.with_commas()} B"</dd>
  </div>
}
