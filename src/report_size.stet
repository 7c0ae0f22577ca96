// The limits that keep a report within the memory of one request, and within one change to the
// store.
import ./contract { Contract }
import ./refusal

// A line is a tier, a rebate, a threshold, a product in a threshold, a share or a changed order of
// the full report. With more than this, the report is shortened.
pub const max_full_lines = 100_000

// With more than this, the trial is refused.
const max_lines = 2_000_000

// The store takes 64 MiB. Only names that are mostly escapes in JSON can fill this within
// max_full_lines. A shortened report always fits, as 2,000 contracts of those take under 58 MiB.
pub const max_full_bytes = 60 << 20

// The lines that a contract takes whatever is bought, which are all but its shares and orders.
pub fn lines_of(terms: Contract) -> Int {
  terms.tiers.size + terms.rebates.size + terms.conditions().sum(condition => {
    if condition is :volume(volume) { 1 + volume.products.size } else { 1 }
  })
}

pub fn check_lines(count: Int) {
  if count > max_lines {
    fail refusal.at("switches", "too_large", "would make a report of over {max_lines} lines")
  }
}
