// The claims that span several calls. Each is on a function that makes the real calls, and that's
// only here to be proved. The package's users can't import this module.
//
// Start at claims/the_promise.stet. A new generic function is only proved once it's called from
// claims/each_size.stet.

// The main promise, and the terms that it's stated in.
part claims/the_promise, claims/descriptions, claims/other_callers

// The other rules.
part claims/blocks, claims/links, claims/emptying, claims/panics, claims/shared_heap

// What only the prover needs. Importers aren't given proofs/, so it can have nothing but lemmas.
part claims/each_size, proofs/levels, proofs/worst_paths

import ./plan { highest, highest_pass, total }
import ./pool { worn_out }
import ./promised {
  Block, BlockHeap, Class, Link, Plan, Report, SizeClass, Ticket, TicketsOpen, count_is_full,
  link_size, too_many_tickets,
}
import ./sharing { SharedHeap, SharedTicket }
