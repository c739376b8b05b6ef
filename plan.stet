// Describes what an operation might allocate and recycle.
//
// In each class, a path's level starts at 0, rises by one at each draw, and falls by one for each
// block that's recycled.
//
// A plan keeps only its worst case, which is worked out as the plan is put together. So plans cost
// no memory, and nesting or repeating them never makes a reservation slower.

import ./class { Class }

pub type Plan<n> {
  // For each class, the highest level that any path through the description reaches.
  pub readonly needs: [u32; n],

  // The highest level that any path ends at, which is the worst start for the next step.
  internal readonly ends: [Level; n],
}
  claim every index in 0..n { @ends[index] <= @needs[index] }

type Level = Int where -(1 << 32) < it < 1 << 32

Plan is Equal

// The plan would need 2^32 or more blocks of this class, or every path would recycle that many more
// than it draws. That's more than a heap can have.
pub data TooManyBlocks { class_index: Size }

TooManyBlocks is Shown {
  fn text(self) -> Text {
    "no heap has as many blocks of class {@class_index} as the plan needs"
  }
}

// The most blocks of a class that any path needs reserved.
pub fn Plan.need<n>(self, class: Class<n>) -> u32 { @needs[class.index] }

// Allocates nothing. As an alternative, this makes another plan optional.
pub fn Plan.nothing<n>() -> Plan<n> {
  claim every index in 0..n { result.needs[index] == 0 and result.ends[index] == 0 }

  Plan { needs: [0; n], ends: [0; n] }
}

// Allocates one block.
pub fn Plan.block<n>(class: Class<n>) -> Plan<n> {
  claim every index in 0..n {
    result.needs[index] == Int(index == class.index) and result.ends[index] == result.needs[index]
  }

  var plan = Plan<n>.nothing()
  plan.needs[class.index] = 1
  plan.ends[class.index] = 1
  plan
}

// Recycles exactly this many blocks into the ticket, which later steps can then draw.
pub fn Plan.recycle<n>(count: Size, class: Class<n>) -> Plan<n> fails TooManyBlocks {
  claim fails == (count > u32.max_value())
  claim if succeeds {
    every index in 0..n {
      result.needs[index] == 0
        and result.ends[index] == if index == class.index { -count } else { 0 }
    }
  }

  var plan = Plan<n>.nothing()
  plan.set(class.index, need: 0, end: -count)
  plan
}

// Follows all of the steps, one after another.
pub fn Plan.sequence<n>(steps: [Plan<n>]) -> Plan<n> fails TooManyBlocks {
  claim fails == any index in 0..n { is_too_large(highest(steps, index), total(steps, index)) }
  claim if succeeds {
    every index in 0..n {
      result.needs[index] == highest(steps, index) and result.ends[index] == total(steps, index)
    }
  }

  var plan = Plan<n>.nothing()
  for index in 0..n {
    (need, end) = climb(steps, index)
    plan.set(index, need, end)
  }

  plan
}

// Returns the highest level that the steps can reach in one class, and the highest they can end at.
// On the way, the level may go far beyond what a plan can hold.
fn climb<n>(steps: [Plan<n>], index: Size) -> (i128, i128) {
  require index < n

  claim result.0 == highest(steps, index) and result.1 == total(steps, index)

  var need = i128(0), level = i128(0)
  for step in steps {
    need = max(need, level + step.needs[index])
    level += step.ends[index]
  }

  (need, level)
}

// Follows any one of the options.
pub fn Plan.alternatives<n>(options: [Plan<n>]) -> Plan<n> {
  claim every index in 0..n {
    every option in options {
      option.needs[index] <= result.needs[index] and option.ends[index] <= result.ends[index]
    }
  }

  claim if options.is_empty() {
    result == Plan<n>.nothing()
  } else {
    every index in 0..n {
      (any option in options { option.needs[index] == result.needs[index] })
        and any option in options { option.ends[index] == result.ends[index] }
    }
  }

  // This starts from an option, since all of them may end below 0.
  var plan = options.first() else Plan<n>.nothing()
  for option in options {
    for index in 0..n {
      plan.needs[index] = max(plan.needs[index], option.needs[index])
      plan.ends[index] = max(plan.ends[index], option.ends[index])
    }
  }

  plan
}

// Follows the body from zero to at_most times, and may take another path through it each time.
pub fn Plan.repeat<n>(at_most: Size, body: Plan<n>) -> Plan<n> fails TooManyBlocks {
  claim fails == any index in 0..n { highest_pass(at_most, body, index) > u32.max_value() }
  claim if succeeds {
    every index in 0..n {
      result.needs[index] == highest_pass(at_most, body, index)
        and result.ends[index] == at_most * max(body.ends[index], 0)
    }
  }

  var plan = Plan<n>.nothing()
  if at_most == 0 { return plan }
  for index in 0..n {
    // If every pass lowers the level, the worst case is to stop early.
    rise = i128(max(body.ends[index], 0))
    plan.set(index, need: (at_most - 1) * rise + body.needs[index], end: at_most * rise)
  }

  plan
}

fn Plan.set<n>(edit self, index: Size, need: i128, end: i128) fails TooManyBlocks {
  require index < n
  proved require end <= need

  if need > u32.max_value() or -end > u32.max_value() { fail TooManyBlocks { class_index: index } }
  @needs[index] = u32(need)
  @ends[index] = Level(end)
}

spec fn is_too_large(need: Int, end: Int) -> Bool { need >= 1 << 32 or end <= -(1 << 32) }

// The highest level that a sequence can end at.
pub spec fn total<n>(steps: [Plan<n>], index: Int) -> Int {
  steps.sum(step => Int(step.ends.get(index) else 0))
}

// The highest level that a sequence can reach. Each step starts where the earlier ones ended.
pub spec fn highest<n>(steps: [Plan<n>], index: Int) -> Int {
  claim result >= 0 and result >= total(steps, index)

  last = steps.last() else return 0
  earlier = steps[..steps.size - 1]
  max(highest(earlier, index), total(earlier, index) + (last.needs.get(index) else 0))
}

// The highest level that a repeat can reach, which is in its first pass or its last.
pub spec fn highest_pass<n>(at_most: Int, body: Plan<n>, index: Int) -> Int {
  if at_most == 0 { return 0 }
  need = Int(body.needs.get(index) else 0)
  max(need, (at_most - 1) * (body.ends.get(index) else 0) + need)
}
