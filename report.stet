// Says how generous a closed ticket's estimate was.

import ./class { Class }

// What a ticket did in one size class.
pub data Usage {
  block_size: Size,
  reserved: u32,
  drawn: Int,
  recycled: Int,

  // The most that its draws were ever ahead of its recycles.
  peak: u32,

  // How many blocks closing made available, including recycled ones.
  released: u32,
} where peak <= reserved

// How many of the reserved blocks were never needed.
pub fn Usage.unused(self) -> u32 { @reserved - @peak }

pub data Report<n> { classes: [Usage; n] }

pub fn Report.usage<n>(self, class: Class<n>) -> Usage { @classes[class.index] }

pub fn Report.reserved_bytes<n>(self) -> Int {
  @classes.sum(usage => usage.reserved * usage.block_size)
}

// This can be too much for an Int, since a ticket may draw the same memory again and again.
pub fn Report.drawn_bytes<n>(self) -> i128 {
  @classes.sum(usage => i128(usage.drawn) * usage.block_size)
}

pub fn Report.unused_bytes<n>(self) -> Int {
  claim result == @classes.sum(usage => (usage.reserved - usage.peak) * usage.block_size)

  @classes.sum(usage => usage.unused() * usage.block_size)
}

Report<n> is Shown {
  fn text(self) -> Text {
    listed = @classes.filter(usage => usage.reserved > 0 or usage.recycled > 0)
    if listed.is_empty() { return "reserved nothing" }
    counts = if listed.any(usage => usage.recycled > 0) {
      "peaked at {listed.map(peak_text).join(", ")}"
    } else {
      "drew {listed.map(drawn_text).join(", ")}"
    }

    "{counts}, and left {@unused_bytes()} of {@reserved_bytes()} bytes unused"
  }
}

fn drawn_text(usage: Usage) -> Text { "{usage.drawn} of {usage.reserved} x {usage.block_size} B" }

fn peak_text(usage: Usage) -> Text {
  Usage { block_size, reserved, drawn, recycled, peak, .. } = usage
  "{peak} of {reserved} x {block_size} B (drew {drawn}, recycled {recycled})"
}
