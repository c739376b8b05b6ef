// The lemmas that relate a plan's numbers to the levels of its paths.

part of proved

proof fn peak_of_both(first: [Int], second: [Int]) {
  claim peak_of(first + second) == max(peak_of(first), first.sum() + peak_of(second))
  decreases second.size

  if not second.is_empty() { peak_of_both(first, second[..second.size - 1]) }
}

proof fn one_more_step<n>(steps: [Path<n>], step: Path<n>, class: Class<n>) {
  spec before = Path<n>.steps(steps)
  spec after = Path<n>.steps(steps + [step])

  claim end(after, class) == end(before, class) + end(step, class)
  claim peak(after, class) == max(peak(before, class), end(before, class) + peak(step, class))

  peak_of_both(changes(before, class), changes(step, class))
}

proof fn last_step<n>(steps: [Path<n>], class: Class<n>) {
  require not steps.is_empty()

  spec before = Path<n>.steps(steps[..steps.size - 1])
  spec step = steps[steps.size - 1]
  spec after = Path<n>.steps(steps)

  claim end(after, class) == end(before, class) + end(step, class)
  claim peak(after, class) == max(peak(before, class), end(before, class) + peak(step, class))

  one_more_step(steps[..steps.size - 1], step, class)
}

proof fn stays_below_peak<n>(turns: [Turn<n>], done: Int, path: Path<n>, class: Class<n>) {
  require keeps_to(turns, path), 0 <= done <= turns.size

  claim my_changes(turns[..done], class).sum() <= peak(path, class)

  spec so_far = my_changes(turns[..done], class)
  prove changes(path, class)[..so_far.size] == so_far
}

proof fn levels_of_recycles<n>(steps: [Path<n>], recycled: Class<n>, class: Class<n>) {
  require every step in steps { step is :recycle(used) and used == recycled }

  claim peak(Path<n>.steps(steps), class) == 0
  claim end(Path<n>.steps(steps), class) == if class == recycled { -steps.size } else { 0 }
  decreases steps.size

  if not steps.is_empty() { levels_of_recycles(steps[..steps.size - 1], recycled, class) }
}

proof fn levels_of_steps<n>(steps: [Path<n>], plans: [Plan<n>], class: Class<n>) {
  require steps.size == plans.size
  require every at, step in steps {
    peak(step, class) <= plans[at].need(class) and end(step, class) <= plans[at].ends[class.index]
  }

  claim peak(Path<n>.steps(steps), class) <= highest(plans, class.index)
  claim end(Path<n>.steps(steps), class) <= total(plans, class.index)
  decreases steps.size

  if not steps.is_empty() {
    levels_of_steps(steps[..steps.size - 1], plans[..plans.size - 1], class)
    last_step(steps, class)
  }
}

proof fn levels_of_passes<n>(steps: [Path<n>], pass: Plan<n>, class: Class<n>) {
  require every step in steps {
    peak(step, class) <= pass.need(class) and end(step, class) <= pass.ends[class.index]
  }

  claim peak(Path<n>.steps(steps), class) <= highest_pass(steps.size, pass, class.index)
  claim end(Path<n>.steps(steps), class) <= steps.size * max(pass.ends[class.index], 0)
  decreases steps.size

  if not steps.is_empty() {
    levels_of_passes(steps[..steps.size - 1], pass, class)
    last_step(steps, class)
  }
}

proof fn recycle_is_covered<n>(count: Size, recycled: Class<n>, whole: Plan<n>) {
  require every class: Class<n> {
    whole.ends[class.index] == if class == recycled { -count } else { 0 }
  }

  claim covers(whole, Description<n>.recycle(count, recycled))

  prove every path: Path<n> {
    every class: Class<n> {
      if allows(Description<n>.recycle(count, recycled), path) {
        peak(path, class) <= whole.need(class) and end(path, class) <= whole.ends[class.index]
      }
    }
  } by {
    if path is :steps(steps) { levels_of_recycles(steps, recycled, class) }
  }
}

proof fn sequence_is_covered<n>(parts: List<Description<n>>, plans: [Plan<n>], whole: Plan<n>) {
  require plans.size == parts.size, every at, part in parts { covers(plans[at], part) }
  require every class: Class<n> {
    whole.need(class) == highest(plans, class.index)
      and whole.ends[class.index] == total(plans, class.index)
  }

  claim covers(whole, Description<n>.sequence(parts))

  prove every path: Path<n> {
    every class: Class<n> {
      if allows(Description<n>.sequence(parts), path) {
        peak(path, class) <= whole.need(class) and end(path, class) <= whole.ends[class.index]
      }
    }
  } by {
    if path is :steps(steps) { levels_of_steps(steps, plans, class) }
  }
}

proof fn repeat_is_covered<n>(at_most: Size, body: Description<n>, pass: Plan<n>, whole: Plan<n>) {
  require covers(pass, body)
  require every class: Class<n> {
    whole.need(class) == highest_pass(at_most, pass, class.index)
      and whole.ends[class.index] == at_most * max(pass.ends[class.index], 0)
  }

  claim covers(whole, Description<n>.repeat(at_most, body))

  prove every path: Path<n> {
    every class: Class<n> {
      if allows(Description<n>.repeat(at_most, body), path) {
        peak(path, class) <= whole.need(class) and end(path, class) <= whole.ends[class.index]
      }
    }
  } by {
    if path is :steps(steps) { levels_of_passes(steps, pass, class) }
  }
}

proof fn highest_is_sum<n>(plans: [Plan<n>], class: Class<n>) {
  require every plan in plans { only_draws(plan, class) }

  claim highest(plans, class.index) == plans.sum(plan => Int(plan.need(class)))
  claim total(plans, class.index) == highest(plans, class.index)
  decreases plans.size

  if not plans.is_empty() { highest_is_sum(plans[..plans.size - 1], class) }
}
