import promised { Class, Plan, TooManyBlocks }
import ./helpers { large, medium, plan_for, small }

const most_blocks = 0xffff_ffff

fn needs(plan: Plan<3>) -> [u32; 3] { [plan.need(small), plan.need(medium), plan.need(large)] }

test "a sequence needs the sum in each class" {
  expect needs(Plan.sequence([plan_for(3, 1, 0), plan_for(1, 2, 0)])) == [4, 3, 0]
}

test "alternatives need the larger in each class, even if no one option needs it all" {
  expect needs(Plan.alternatives([plan_for(3, 1, 0), plan_for(1, 2, 0)])) == [3, 2, 0]
}

test "a repeat may take its costliest option every time" {
  body = Plan.alternatives([plan_for(2, 0, 0), plan_for(0, 0, 1), Plan<3>.nothing()])
  expect needs(Plan.repeat(5, body)) == [10, 0, 5]
}

test "empty descriptions need nothing" {
  expect needs(Plan<3>.sequence([])) == [0, 0, 0]
  expect needs(Plan<3>.alternatives([])) == [0, 0, 0]
  expect needs(Plan.repeat(0, plan_for(1, 2, 3))) == [0, 0, 0]
  expect needs(Plan.repeat(1 << 56, Plan<3>.nothing())) == [0, 0, 0]
}

test "a need that's too large to count is an error, and never wraps to a small one" {
  full = plan_for(0, most_blocks, 0)
  expect needs(Plan.sequence([full, Plan.block(small)])) == [1, most_blocks, 0]
  expect Plan.sequence([full, Plan.block(medium)]) fails TooManyBlocks { class_index: 1 }
  expect Plan.repeat(1 << 16, plan_for(0, 0, 1 << 16)) fails TooManyBlocks { class_index: 2 }
  expect Plan.repeat(1 << 56, full) fails TooManyBlocks { class_index: 1 }
}

expect "{TooManyBlocks { class_index: 1 }}"
  == "no heap has as many blocks of class 1 as the plan needs"

const constant_plan = Plan.repeat(4, Plan.block(large))

expect needs(constant_plan) == [0, 0, 4]

// The model keeps a description as a tree, and lists what every path through it draws.
type Bound = Int where 0 <= it <= 3
type Parts = List<Description> where it.size <= 3

type Description =
  | block(Class<3>)
  | sequence(Parts)
  | either(Description, Description)
  | repeat(Bound, Description)

fn to_plan(description: Description) -> Plan<3> {
  match description {
    :block(class) => Plan.block(class)
    :sequence(steps) => Plan.sequence(steps.map(to_plan))
    :either(a, b) => Plan.alternatives([to_plan(a), to_plan(b)])
    :repeat(bound, body) => Plan.repeat(bound, to_plan(body))
  }
}

// Every number of blocks of one class that some path draws.
fn path_totals(description: Description, class: Class<3>) -> Set<Int> {
  match description {
    :block(drawn) => Set.of([Int(drawn == class)])
    :either(a, b) => path_totals(a, class).union(path_totals(b, class))
    :sequence(steps) => {
      var totals = Set.of([0])
      for step in steps { totals = followed_by(totals, path_totals(step, class)) }
      totals
    }
    :repeat(bound, body) => {
      one_pass = path_totals(body, class)
      var totals = Set.of([0])
      for _ in 0..bound { totals = totals.union(followed_by(totals, one_pass)) }
      totals
    }
  }
}

fn followed_by(firsts: Set<Int>, seconds: Set<Int>) -> Set<Int> {
  var totals = Set<Int>()
  for first in firsts {
    for second in seconds { totals.add(first + second) }
  }

  totals
}

test "a plan needs just what its hungriest path draws" (description: Description) {
  plan = to_plan(description)
  for class in [small, medium, large] {
    expect path_totals(description, class).keys().max() == Int(plan.need(class))
  }
}
