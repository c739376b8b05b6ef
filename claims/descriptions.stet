// The paths that a description allows, and that its plan needs just what the worst of them does.

part of proved

// A description as a caller thinks of it.
pub type Description<n> =
  | block(Class<n>)
  | recycle(Size, Class<n>)
  | sequence(List<Description<n>>)
  | alternatives(List<Description<n>>)
  | repeat(Size, Description<n>)

// What an operation really did.
pub spec type Path<n> = block(Class<n>) | recycle(Class<n>) | steps(List<Path<n>>)

pub spec fn allows<n>(description: Description<n>, path: Path<n>) -> Bool {
  match description {
    :block(class) => path is :block(drawn) and drawn == class
    :recycle(count, class) => path is :steps(steps)
      and steps.size == count
      and every step in steps { step is :recycle(recycled) and recycled == class }
    :sequence(parts) => path is :steps(steps)
      and steps.size == parts.size
      and every at in 0..parts.size { allows(parts[at], steps[at]) }
    :alternatives(options) => (any option in options { allows(option, path) })
      or (options.is_empty() and path is :steps([]))
    :repeat(at_most, body) => path is :steps(steps)
      and steps.size <= at_most
      and every step in steps { allows(body, step) }
  }
}

// The promise would be empty if `allows` allowed too little. Here it lets a repeat reach its bound,
// with a different option on each pass, and lets an empty list of options be passed over.
claim every a: Class<3> {
  every b: Class<3> {
    either = Description<3>.alternatives([:block(a), :block(b)])
    allows(
      Description<3>.sequence([:repeat(2, either), :alternatives([])]),
      Path<3>.steps([:steps([:block(b), :block(a)]), :steps([])]),
    )
  }
}

// It also lets a recycle have all of its blocks, and no fewer.
claim every a: Class<3> {
  allows(Description<3>.recycle(2, a), Path<3>.steps([:recycle(a), :recycle(a)]))
    and not allows(Description<3>.recycle(2, a), Path<3>.steps([:recycle(a)]))
}

// What a path does to one class's level, in order: 1 for a draw, and -1 for a recycled block.
pub spec fn changes<n>(path: Path<n>, class: Class<n>) -> [Int] {
  match path {
    :block(used) => if used == class { [1] } else { [] }
    :recycle(used) => if used == class { [-1] } else { [] }
    :steps(steps) => steps.flat_map(step => changes(step, class))
  }
}

// The highest level that some changes ever reach, starting from 0.
pub spec fn peak_of(moves: [Int]) -> Int {
  claim result >= 0 and result >= moves.sum()
  claim every done in 0..=moves.size { moves[..done].sum() <= result }
  claim any done in 0..=moves.size { moves[..done].sum() == result }

  if moves.is_empty() { 0 } else { max(peak_of(moves[..moves.size - 1]), moves.sum()) }
}

pub spec fn peak<n>(path: Path<n>, class: Class<n>) -> Int { peak_of(changes(path, class)) }

pub spec fn end<n>(path: Path<n>, class: Class<n>) -> Int { changes(path, class).sum() }

// Whether no allowed path climbs above what the plan needs, or ends above where the plan does.
pub spec fn covers<n>(plan: Plan<n>, description: Description<n>) -> Bool {
  every path: Path<n> {
    every class: Class<n> {
      if allows(description, path) {
        peak(path, class) <= plan.need(class) and end(path, class) <= plan.ends[class.index]
      }
    }
  }
}

pub spec fn can_reach<n>(description: Description<n>, class: Class<n>, level: Int) -> Bool {
  any path: Path<n> { allows(description, path) and peak(path, class) >= level }
}

pub spec fn can_end_at<n>(description: Description<n>, class: Class<n>, level: Int) -> Bool {
  any path: Path<n> { allows(description, path) and end(path, class) >= level }
}

// Whether, in each class, some allowed path climbs as high as the plan needs, and some ends as
// high.
pub spec fn is_tight<n>(plan: Plan<n>, description: Description<n>) -> Bool {
  every class: Class<n> {
    can_reach(description, class, plan.need(class))
      and can_end_at(description, class, plan.ends[class.index])
  }
}

// A plan needs the highest level that one of its paths reaches: never less, and never more.
pub fn to_plan<n>(description: Description<n>) -> Plan<n> {
  claim if succeeds { covers(result, description) }
  claim if succeeds { is_tight(result, description) }
  claim terminates

  match description {
    :block(class) => {
      prove allows(description, Path<n>.block(class))
      Plan.block(class)
    }
    :recycle(count, class) => {
      whole = Plan.recycle(count, class)
      proof recycle_is_covered(count, class, whole)
      proof recycle_is_tight(count, class, whole)
      whole
    }
    :sequence(parts) => {
      plans = to_plans(parts)
      whole = Plan.sequence(plans)
      proof sequence_is_covered(parts, plans, whole)
      proof sequence_is_tight(parts, plans, whole)
      whole
    }
    :alternatives(options) => {
      plans = to_plans(options)
      whole = Plan.alternatives(plans)
      proof alternatives_are_tight(options, plans, whole)
      whole
    }
    :repeat(at_most, body) => {
      pass = to_plan(body)
      whole = Plan.repeat(at_most, pass)
      proof repeat_is_covered(at_most, body, pass, whole)
      proof repeat_is_tight(at_most, body, pass, whole)
      whole
    }
  }
}

// Without recycling, a plan ends where it's highest. Then a sequence needs the sum and a repeat its
// bound times its body, and the same is true of anything that's built from those.
pub fn needs_add_up_without_recycling<n>(
  class: Class<n>,
  plans: [Plan<n>],
  at_most: Size,
  body: Plan<n>,
) -> (Plan<n>, Plan<n>) {
  proved require only_draws(body, class) and every plan in plans { only_draws(plan, class) }

  claim if succeeds {
    (sequence, repeat) = result
    sequence.need(class) == plans.sum(plan => Int(plan.need(class)))
      and repeat.need(class) == at_most * body.need(class)
      and only_draws(sequence, class)
      and only_draws(repeat, class)
      and only_draws(Plan.alternatives(plans), class)
  }

  proof highest_is_sum(plans, class)
  (Plan.sequence(plans), Plan.repeat(at_most, body))
}

pub spec fn only_draws<n>(plan: Plan<n>, class: Class<n>) -> Bool {
  plan.ends[class.index] == plan.need(class)
}

fn to_plans<n>(parts: [Description<n>]) -> List<Plan<n>> {
  claim if succeeds {
    result.size == parts.size
      and every at, part in parts { covers(result[at], part) and is_tight(result[at], part) }
  }

  var plans = List<Plan<n>>()
  for part in parts { plans.push(to_plan(part)) }

  plans
}
