// The limits past which a trial or a sweep is refused as `too_large`, or a report is shortened.
// A line is a tier, a rebate, a threshold, a product in a threshold, a share or a changed order.
import error { Sentence }
import ./contract { Contract }
import ./refusal

// A trial whose full report has more lines is refused, as it might not fit in a request's memory.
const max_report_lines = 2_000_000

// A sweep is refused if the contracts that it could affect have more lines in their terms. Every
// step tests each of them again, which can take 20 seconds in all.
const max_sweep_lines = 1_000_000

// Up to this, an amount has at most 15 digits, so no JSON reader rounds its cents.
const max_spend_cents = 100_000_000_000_000

// A report with more lines is shortened.
pub const max_full_lines = 100_000

// So is one with more bytes, since a change to the store takes 64 MiB. Only names that are mostly
// escapes in JSON can fill this within max_full_lines. A shortened report always fits, as 2,000
// contracts of those take under 58 MiB.
pub const max_full_bytes = 60 << 20

// The lines that a contract takes whatever is bought, which are all but its shares and orders.
pub fn lines_in_terms(terms: Contract) -> Int {
  terms.tiers.size + terms.rebates.size + terms.conditions().sum(condition => {
    if condition is :volume(volume) { 1 + volume.products.size } else { 1 }
  })
}

pub fn check_report_lines(count: Int) {
  if count > max_report_lines {
    fail too_large("would make a report of over {max_report_lines} lines")
  }
}

pub fn check_sweep_lines(count: Int) {
  if count > max_sweep_lines {
    fail too_large("could affect over {max_sweep_lines} lines of contracts")
  }
}

// No tier is dearer than the first, so this bounds every amount under these contracts.
pub fn check_spend(contracts: [(Text, Contract)], packs_of: fn(Str) -> Int) {
  var cents: i128 = 0
  for (_, terms) in contracts {
    for product, price in terms.tiers[0].prices { cents += i128(price.units) * packs_of(product) }
  }

  if cents > max_spend_cents {
    fail too_large("affect over a trillion of spend at first-tier prices")
  }
}

fn too_large(take reason: Sentence) -> error.Error { refusal.at("switches", "too_large", reason) }
