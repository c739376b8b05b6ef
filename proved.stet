// This file is only here for its proofs, and the package's users can't import it. It states the
// package's promise from a description all the way to the last draw, using the real calls.

import ./plan { total }
import ./promised { Class, Plan }

// A description as a caller thinks of it.
pub type Description =
  | block(Class<3>)
  | sequence(List<Description>)
  | alternatives(List<Description>)
  | repeat(Size, Description)

// What an operation really did.
pub spec type Path = block(Class<3>) | steps(List<Path>)

pub spec fn allows(description: Description, path: Path) -> Bool {
  match description {
    :block(class) => path is :block(drawn) and drawn == class
    :sequence(parts) => path is :steps(steps)
      and steps.size == parts.size
      and every at in 0..parts.size { allows(parts[at], steps[at]) }
    :alternatives(options) => any option in options { allows(option, path) }
    :repeat(at_most, body) => path is :steps(steps)
      and steps.size <= at_most
      and every step in steps { allows(body, step) }
  }
}

pub spec fn drawn(path: Path, class: Class<3>) -> Int {
  match path {
    :block(used) => Int(used == class)
    :steps(steps) => steps.sum(step => drawn(step, class))
  }
}

pub spec fn covers(plan: Plan<3>, description: Description) -> Bool {
  every path: Path {
    every class: Class<3> {
      if allows(description, path) { drawn(path, class) <= plan.need(class) }
    }
  }
}

// No path that a description allows draws more than its plan needs.
pub fn to_plan(description: Description) -> Plan<3> {
  claim if succeeds { covers(result, description) }
  claim terminates

  match description {
    :block(class) => Plan.block(class)
    :sequence(parts) => {
      plans = to_plans(parts)
      plan = Plan.sequence(plans)
      prove every path: Path {
        every class: Class<3> {
          if allows(description, path) { drawn(path, class) <= plan.need(class) }
        }
      } by {
        if path is :steps(steps) { steps_fit(steps, plans, class) }
      }

      plan
    }
    :alternatives(options) => Plan.alternatives(to_plans(options))
    :repeat(at_most, body) => {
      pass = to_plan(body)
      plan = Plan.repeat(at_most, pass)
      prove every path: Path {
        every class: Class<3> {
          if allows(description, path) { drawn(path, class) <= plan.need(class) }
        }
      } by {
        if path is :steps(steps) { passes_fit(steps, at_most, pass.need(class), class) }
      }

      plan
    }
  }
}

fn to_plans(parts: [Description]) -> List<Plan<3>> {
  claim if succeeds {
    result.size == parts.size and every at, part in parts { covers(result[at], part) }
  }

  var plans = List<Plan<3>>()
  for done, part in parts {
    invariant plans.size == done and every at in 0..done { covers(plans[at], parts[at]) }

    plans.push(to_plan(part))
  }

  plans
}

proof fn steps_fit(steps: [Path], plans: [Plan<3>], class: Class<3>) {
  claim if steps.size == plans.size
      and every at in 0..steps.size { drawn(steps[at], class) <= plans[at].need(class) } {
    steps.sum(step => drawn(step, class)) <= total(plans, class.index)
  }
}

proof fn passes_fit(steps: [Path], at_most: Int, need: Int, class: Class<3>) {
  claim if need >= 0
      and steps.size <= at_most
      and every step in steps { drawn(step, class) <= need } {
    steps.sum(step => drawn(step, class)) <= at_most * need
  }
}
