// The session that's open.
import storage
import ./logs/reader { SessionLog, Unreadable, read_log }
import ./logs/samples { Sample, samples }
import ./rules/analysis { analyze }

pub type Price = Int where 0 <= it <= 1_000_000, "Enter a price in naira, up to 1,000,000."

pub var log = read_sample(samples[0])
pub live analysis = analyze(@log.session)

live saved_price = storage.slot("naira-per-gb", 500)
pub live price: Price = Price.of(@saved_price.value) else 500

fn read_sample(sample: Sample) -> SessionLog {
  read_log(sample.log) catch _ { panic("the samples are well formed") }
}

pub fn open_sample(sample: Sample) {
  @log = read_sample(sample)
}

pub fn set_price(naira: Price) { @saved_price.set(naira) }
