// Says how generous a closed ticket's estimate was.

import ./class { Class }

// What a ticket did in one size class.
pub data Usage { block_size: Size, reserved: u32, drawn: u32 } where drawn <= reserved

pub fn Usage.unused(self) -> u32 { @reserved - @drawn }

pub data Report<n> { classes: [Usage; n] }

pub fn Report.usage<n>(self, class: Class<n>) -> Usage { @classes[class.index] }

pub fn Report.reserved_bytes<n>(self) -> Int {
  @classes.sum(usage => usage.reserved * usage.block_size)
}

pub fn Report.drawn_bytes<n>(self) -> Int { @classes.sum(usage => usage.drawn * usage.block_size) }

pub fn Report.unused_bytes<n>(self) -> Int {
  claim result == @classes.sum(usage => usage.unused() * usage.block_size)

  @reserved_bytes() - @drawn_bytes()
}

Report<n> is Shown {
  fn text(self) -> Text {
    if @classes.all(usage => usage.reserved == 0) { return "reserved nothing" }
    counts = @classes
      .filter(usage => usage.reserved > 0)
      .map(usage => "{usage.drawn} of {usage.reserved} x {usage.block_size} B")

    "drew {counts.join(", ")}, and left {@unused_bytes()} of {@reserved_bytes()} bytes unused"
  }
}
