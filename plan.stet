// Describes what an operation might allocate.
//
// A plan keeps only its worst case, which is worked out as the plan is put together. So plans cost
// no memory, and nesting or repeating them never makes a reservation slower.

import ./class { Class }

// For each class, the most blocks that any one path through the description draws.
pub type Plan<n> { pub readonly needs: [u32; n] }

Plan is Equal

// The plan would need 2^32 or more blocks of this class, which is more than a heap can have.
pub data TooManyBlocks { class_index: Size }

TooManyBlocks is Shown {
  fn text(self) -> Text {
    "no heap has as many blocks of class {@class_index} as the plan needs"
  }
}

// The most blocks of a class that any path needs.
pub fn Plan.need<n>(self, class: Class<n>) -> u32 { @needs[class.index] }

// Allocates nothing. As an alternative, this makes another plan optional.
pub fn Plan.nothing<n>() -> Plan<n> {
  claim every index in 0..n { result.needs[index] == 0 }

  Plan { needs: [0; n] }
}

// Allocates one block.
pub fn Plan.block<n>(class: Class<n>) -> Plan<n> {
  claim every index in 0..n { result.needs[index] == Int(index == class.index) }

  var needs = [u32(0); n]
  needs[class.index] = 1
  Plan { needs }
}

// Follows all of the steps, one after another.
pub fn Plan.sequence<n>(steps: [Plan<n>]) -> Plan<n> fails TooManyBlocks {
  claim fails == any index in 0..n { total(steps, index) > u32.max_value() }
  claim if succeeds {
    every index in 0..n { result.needs[index] == total(steps, index) }
  }

  var needs = [u32(0); n]
  for index in 0..n {
    needs[index] = u32.of(steps.sum(step => i128(step.needs[index])))
      else fail TooManyBlocks { class_index: index }
  }

  Plan { needs }
}

// Follows any one of the options.
pub fn Plan.alternatives<n>(options: [Plan<n>]) -> Plan<n> {
  claim every index in 0..n {
    every option in options { option.needs[index] <= result.needs[index] }
  }

  claim every index in 0..n {
    result.needs[index] == 0 or any option in options { option.needs[index] == result.needs[index] }
  }

  var needs = [u32(0); n]
  for option in options {
    for index in 0..n { needs[index] = max(needs[index], option.needs[index]) }
  }

  Plan { needs }
}

// Follows the body from zero to at_most times, and may take another path through it each time.
pub fn Plan.repeat<n>(at_most: Size, body: Plan<n>) -> Plan<n> fails TooManyBlocks {
  claim fails == any index in 0..n { at_most * body.needs[index] > u32.max_value() }
  claim if succeeds {
    every index in 0..n { result.needs[index] == at_most * body.needs[index] }
  }

  var needs = [u32(0); n]
  for index in 0..n {
    needs[index] = u32.of(i128(at_most) * body.needs[index])
      else fail TooManyBlocks { class_index: index }
  }

  Plan { needs }
}

spec fn total<n>(plans: [Plan<n>], index: Int) -> Int {
  plans.sum(plan => Int(plan.needs.get(index) else 0))
}
