// A lock for each company, which every change to its data holds. A change can't see who is online,
// and a busy store doesn't make changes in the order that they're asked for. So one that depends on
// who is online has to keep the company's others out, from before it looks until it's saved.
import error
import server/slots
import ./ids { Company }

// This is more than there can be connections, so any number may share a lock.
const all_shares = 1 << 32

pub fn with_others<R, E>(company: Company, work: fn() -> R fails E) -> R { hold(company, 1, work) }

// Waits for the company's changes that are under way. Later ones wait until `work` is done.
pub fn alone<R, E>(company: Company, work: fn() -> R fails E) -> R {
  hold(company, all_shares, work)
}

fn hold<R, E>(company: Company, shares: Size, work: fn() -> R fails E) -> R {
  slots.run_when_free_by_size(company, shares, all_shares, forever, work)
    else fail error.new(503, "canceled while waiting for a company's lock")
}
