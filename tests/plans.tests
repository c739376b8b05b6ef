import promised { Class, Plan, TooManyBlocks }
import ./helpers { draw_small, large, medium, plan_for, recycle_small, small, spelled }

const most_blocks = 0xffff_ffff

fn needs(plan: Plan<3>) -> [u32; 3] { [plan.need(small), plan.need(medium), plan.need(large)] }

test "a sequence needs the sum in each class" {
  expect needs(Plan.sequence([plan_for(3, 1, 0), plan_for(1, 2, 0)])) == [4, 3, 0]
}

test "alternatives need the larger in each class, even if no one option needs it all" {
  expect needs(Plan.alternatives([plan_for(3, 1, 0), plan_for(1, 2, 0)])) == [3, 2, 0]
}

test "a repeat may take its costliest option every time" {
  body = Plan.alternatives([plan_for(2, 0, 0), plan_for(0, 0, 1), Plan<3>.nothing()])
  expect needs(Plan.repeat(5, body)) == [10, 0, 5]
}

test "empty descriptions need nothing" {
  expect needs(Plan<3>.sequence([])) == [0, 0, 0]
  expect needs(Plan<3>.alternatives([])) == [0, 0, 0]
  expect needs(Plan.repeat(0, plan_for(1, 2, 3))) == [0, 0, 0]
  expect needs(Plan.repeat(1 << 56, Plan<3>.nothing())) == [0, 0, 0]
}

test "a need that's too large to count is an error, and never wraps to a small one" {
  full = plan_for(0, most_blocks, 0)
  expect needs(Plan.sequence([full, Plan.block(small)])) == [1, most_blocks, 0]
  expect Plan.sequence([full, Plan.block(medium)]) fails TooManyBlocks { class_index: 1 }
  expect Plan.repeat(1 << 16, plan_for(0, 0, 1 << 16)) fails TooManyBlocks { class_index: 2 }
  expect Plan.repeat(1 << 56, full) fails TooManyBlocks { class_index: 1 }
}

expect "{TooManyBlocks { class_index: 1 }}"
  == "no heap has as many blocks of class 1 as the plan needs"

const constant_plan = Plan.repeat(4, Plan.block(large))

expect needs(constant_plan) == [0, 0, 4]

const maybe_recycle = Plan.alternatives([recycle_small, Plan<3>.nothing()])

test "a sequence that recycles needs its highest level, so order matters" {
  expect needs(spelled("DDRD")) == [2, 0, 0]
  expect needs(spelled("RD")) == [0, 0, 0]
  expect needs(spelled("DR")) == [1, 0, 0]
  expect needs(spelled("DRRDDD")) == [2, 0, 0]
  expect needs(Plan.sequence([Plan.recycle(1, medium), draw_small])) == [1, 0, 0]
  expect needs(Plan.sequence([Plan.recycle(0, small), draw_small])) == [1, 0, 0]
}

test "a step only counts on what every path before it recycles" {
  expect needs(Plan.sequence([Plan.repeat(5, recycle_small), draw_small])) == [1, 0, 0]
  expect needs(Plan.sequence([maybe_recycle, draw_small])) == [1, 0, 0]

  two_or_three = Plan.alternatives([Plan.recycle(2, small), Plan.recycle(3, small)])
  expect needs(Plan.sequence([two_or_three, spelled("DDDD")])) == [2, 0, 0]
}

test "the option that climbs highest needn't be the one that ends highest" {
  either = Plan.alternatives([spelled("DDDRRR"), draw_small])
  expect needs(Plan.sequence([either, spelled("DDD")])) == [4, 0, 0]
}

test "a repeat that recycles is highest in its last pass or its first" {
  expect needs(Plan.repeat(3, spelled("DDDRR"))) == [5, 0, 0]
  expect needs(Plan.repeat(4, spelled("DDRRR"))) == [2, 0, 0]
  expect needs(Plan.repeat(0, spelled("DR"))) == [0, 0, 0]
}

test "many draws alone don't make a plan too large" {
  expect needs(Plan.repeat(1 << 40, spelled("DR"))) == [1, 0, 0]
  expect needs(Plan.repeat(1 << 56, Plan.repeat(1 << 56, spelled("DR")))) == [1, 0, 0]
  expect needs(Plan.repeat((1 << 32) - 2, spelled("DDR"))) == [most_blocks, 0, 0]
  expect Plan.repeat((1 << 32) - 1, spelled("DDR")) fails TooManyBlocks { class_index: 0 }
}

test "a plan is too large if every path ends 2^32 below its start" {
  lowest = Plan.recycle(most_blocks, small)
  expect needs(lowest) == [0, 0, 0]
  expect Plan.sequence([lowest, recycle_small]) fails TooManyBlocks { class_index: 0 }
  expect needs(Plan.sequence([lowest, maybe_recycle])) == [0, 0, 0]
  expect Plan.recycle(each(1 << 32, 1 << 56), large) fails TooManyBlocks { class_index: 2 }
  expect needs(Plan.repeat(1 << 56, lowest)) == [0, 0, 0]
}

test "a sequence may dip below that, and loses nothing on the way back up" {
  down = Plan.recycle(most_blocks, small)
  up = plan_for(most_blocks, 0, 0)
  expect Plan.sequence([down, down, up]) == down
  expect needs(Plan.sequence([down, down, down, up, up, up, draw_small])) == [1, 0, 0]
  expect Plan.sequence([up, draw_small, down]) fails TooManyBlocks { class_index: 0 }
}

test "the first class that's too large is named, whichever way it is and whichever step does it" {
  (high, low) = each((medium, large), (large, medium))
  up = Plan.repeat(most_blocks, Plan.block(high))
  down = Plan.recycle(most_blocks, low)
  expect Plan.sequence([up, up, down, down]) fails TooManyBlocks { class_index: 1 }
  expect Plan.sequence([down, down, up, up]) fails TooManyBlocks { class_index: 1 }
}

// The model keeps a description as a tree, and follows every path through it a block at a time.
type Bound = Int where 0 <= it <= 3
type Parts = List<Description> where it.size <= 3

type Description =
  | block(Class<3>)
  | recycle(Bound, Class<3>)
  | sequence(Parts)
  | either(Description, Description)
  | repeat(Bound, Description)

fn to_plan(description: Description) -> Plan<3> {
  match description {
    :block(class) => Plan.block(class)
    :recycle(count, class) => Plan.recycle(count, class)
    :sequence(steps) => Plan.sequence(steps.map(to_plan))
    :either(a, b) => Plan.alternatives([to_plan(a), to_plan(b)])
    :repeat(bound, body) => Plan.repeat(bound, to_plan(body))
  }
}

// Takes every level that one class may start at, and returns every level that it may end at. Each
// level on the way is added to those reached.
fn walk(
  description: Description,
  class: Class<3>,
  starts: Set<Int>,
  edit reached: Set<Int>,
) -> Set<Int> {
  var levels = copy starts
  match description {
    :block(drawn) => if drawn == class { levels = Set.of(levels.map(level => level + 1)) }
    :recycle(count, recycled) => if recycled == class {
      for _ in 0..count { levels = Set.of(levels.map(level => level - 1)) }
    }
    :either(a, b) =>
      levels = walk(a, class, starts, edit reached).union(walk(b, class, starts, edit reached))
    :sequence(steps) => for step in steps { levels = walk(step, class, levels, edit reached) }
    :repeat(bound, body) => for _ in 0..bound {
      levels = levels.union(walk(body, class, levels, edit reached))
    }
  }

  reached.add_all(levels)
  levels
}

test "a plan needs just the highest level that one of its paths reaches" (
  description: Description,
) {
  // Draws at the end show where the description left the level.
  then_draws = Description.sequence([description, :repeat(3, :repeat(3, :block(small)))])
  for whole in [description, then_draws] {
    plan = to_plan(whole)
    for class in [small, medium, large] {
      var reached = Set.of([0])
      _ = walk(whole, class, Set.of([0]), edit reached)
      expect reached.keys().max() == Int(plan.need(class))
    }
  }
}
