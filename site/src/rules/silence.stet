// Silence is time in which no request for a piece is under way.
import ./session { Download }

pub spec fn silent_ms(requests: [Download], from: Int, to: Int) -> Int {
  range_list(from, to).count(clock => not requests.any(it => it.requested <= clock < it.finished))
}
