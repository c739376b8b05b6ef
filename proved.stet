// The claims that span several calls. Each is on a function that makes the real calls, and that's
// only here to be proved. The package's users can't import this module.
//
// Start at proofs/the_promise.stet. A new generic function is only proved once it's called from
// proofs/each_size.stet.

// The main promise, and the terms that it's stated in.
part proofs/the_promise, proofs/descriptions, proofs/other_callers

// The other rules.
part proofs/blocks, proofs/links, proofs/emptying, proofs/panics, proofs/shared_heap

// What only the prover needs.
part proofs/levels, proofs/worst_paths, proofs/each_size

import ./plan { highest, highest_pass, total }
import ./pool { worn_out }
import ./promised {
  Block, BlockHeap, Class, Link, Plan, Report, SizeClass, Ticket, TicketsOpen, count_is_full,
  link_size, too_many_tickets,
}
import ./sharing { SharedHeap, SharedTicket }
