// No job can make a SharedHeap panic. What each of its calls does is claimed in sharing.stet.

part of proved

// Whatever a job asks of a shared heap, and however wrongly, nothing panics behind the lock.
pub fn shared_calls_never_panic<n>(
  edit heap: SharedHeap<n>,
  ticket: SharedTicket,
  plan: Plan<n>,
  call: SharedCall<n>,
) {
  claim never panics except [worn_out, count_is_full, too_many_tickets]

  match call {
    :reserve => heap.reserve(ticket, plan)
    :draw(class) => _ = heap.draw(ticket, class)
    :recycle(block) => heap.recycle(ticket, block)
    :close => _ = heap.close(ticket)
    :release => heap.release(ticket)
    :allocate(class) => _ = heap.allocate(class)
    :free(block) => heap.free(block)
    :free_all => _ = heap.free_all()
    :read_bytes(block, offset, bytes) => {
      var buffer = copy bytes
      heap.read_bytes(block, offset, edit buffer)
    }
    :write_bytes(block, offset, bytes) => heap.write_bytes(block, offset, bytes)
    :copy_bytes(from, from_offset, to, to_offset, length) =>
      heap.copy_bytes(from, from_offset, to, to_offset, length)
    :count(class) => _ = (heap.available(class), heap.reserved(class))
    :class_for(bytes) => _ = heap.class_for(bytes)
    :follow(target) => _ = heap.follow(target)
    :block_at(class, index) => _ = heap.block_at(class, index)
  }
}

pub type SharedCall<n> =
  | reserve
  | draw(Class<n>)
  | recycle(Block<n>)
  | close
  | release
  | allocate(Class<n>)
  | free(Block<n>)
  | free_all
  | read_bytes(Block<n>, Int, List<u8>)
  | write_bytes(Block<n>, Int, List<u8>)
  | copy_bytes(Block<n>, Int, Block<n>, Int, Int)
  | count(Class<n>)
  | class_for(Size)
  | follow(Link)
  | block_at(Class<n>, u32)
