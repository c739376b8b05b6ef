#!/bin/sh
# Checks that the compiler refuses each way to spend a promise twice, lose one or make one up. No
# test can see this, since a test has to compile.
set -eu

mkdir -p tmp
program=tmp/misuse.stet
trap 'rm -f $program' EXIT

# Checks a program that has a heap and an open ticket, and then runs the given lines.
check() {
  cat > $program <<END
import promised
import sharing

locked port Memory = sharing.SharedHeap<1>

const only = promised.Class<1>.at(0)

fn main() {
  var heap = promised.BlockHeap.new([promised.SizeClass { block_size: 8, block_count: 2 }])
  var ticket = heap.reserve(promised.Plan.block(only))
  _ = heap.draw(edit ticket, only)
$(printf '  %s\n' "$@")
}
END
  stet check $program 2>&1
}

# The first argument is the error that's expected, so that a slip in the lines can't pass for it.
refused() {
  code=$1
  shift
  if output=$(check "$@") || ! echo "$output" | grep -q "error: $code:"; then
    printf 'expected the error %s for: %s\n%s\n' "$code" "$*" "$output"
    exit 1
  fi
}

# The same program is accepted if it just closes its ticket.
close='heap.close(take ticket)'
check "$close"

refused not-finished 'if heap.available(only) == 0 { return }' "$close"
refused unmet-trait 'heap.close(copy ticket)' "$close"
refused use-after-move 'heap.close(ticket)' "$close"
refused unmet-trait 'var twin = copy heap' '_ = twin.allocate(only)' "$close"
refused private-field 'ticket.promise.remaining[0] += 1' "$close"
refused private-field 'var block = heap.draw(edit ticket, only)' 'block.index = 0' "$close"

# A shared heap closes a ticket when its job ends, so one mustn't outlive its update.
share='with Memory = sharing.SharedHeap.new([promised.SizeClass { block_size: 8, block_count: 2 }])'
lend='_ = sharing.with_ticket(Memory, promised.Plan.block(only), lent'
check "$close" "$share { $lend => Memory.close(lent)) }"
refused move-borrowed "$close" "$share { $lend => lent) }"
