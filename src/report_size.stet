// The limits that keep a report within the memory of one request, and within one change to the
// store.
import ./contract { Contract }
import ./refusal

// A line is a tier, a rebate, a threshold, a product in a threshold, a share or a changed order.
const max_lines = 100_000

// The store takes 64 MiB. Only names that are mostly escapes in JSON can fill this with max_lines.
const max_mebibytes = 60

// The lines that a contract takes whatever is bought, which are all but its shares and orders.
pub fn lines_of(terms: Contract) -> Int {
  terms.tiers.size + terms.rebates.size + terms.conditions().sum(condition => {
    if condition is :volume(volume) { 1 + volume.products.size } else { 1 }
  })
}

pub fn check_lines(count: Int) {
  if count > max_lines {
    fail refusal.at("switches", "too_large", "would make a report of over {max_lines} lines")
  }
}

pub fn check_bytes(count: Int) {
  if count > max_mebibytes << 20 {
    fail refusal.at("switches", "too_large", "would make a report of over {max_mebibytes} MiB")
  }
}
