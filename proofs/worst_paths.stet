// The lemmas that find a path which really reaches what a plan needs.

part of proved

spec fn copies<n>(step: Path<n>, count: Int) -> [Path<n>] {
  claim result.size == max(count, 0) and every each in result { identical(each, step) }
  decreases count

  if count <= 0 { [] } else { copies(step, count - 1) + [step] }
}

proof fn end_of_copies<n>(step: Path<n>, count: Int, class: Class<n>) {
  require count >= 0

  claim end(Path<n>.steps(copies(step, count)), class) == count * end(step, class)
  decreases count

  if count > 0 { end_of_copies(step, count - 1, class) }
}

proof fn is_witness<n>(description: Description<n>, path: Path<n>, class: Class<n>, level: Int) {
  require allows(description, path)

  claim if peak(path, class) >= level { can_reach(description, class, level) }
  claim if end(path, class) >= level { can_end_at(description, class, level) }
}

proof fn recycle_is_tight<n>(count: Size, recycled: Class<n>, whole: Plan<n>) {
  require every class: Class<n> {
    whole.need(class) == 0 and whole.ends[class.index] == if class == recycled { -count } else { 0 }
  }

  spec description = Description<n>.recycle(count, recycled)

  claim is_tight(whole, description)

  spec steps = copies(Path<n>.recycle(recycled), count)
  prove every class: Class<n> {
    can_reach(description, class, whole.need(class))
      and can_end_at(description, class, whole.ends[class.index])
  } by {
    levels_of_recycles(steps, recycled, class)
  }
}

proof fn option_is_witness<n>(options: List<Description<n>>, at: Int, class: Class<n>, level: Int) {
  require 0 <= at < options.size

  spec description = Description<n>.alternatives(options)

  claim if can_reach(options[at], class, level) { can_reach(description, class, level) }
  claim if can_end_at(options[at], class, level) { can_end_at(description, class, level) }
}

proof fn alternatives_are_tight<n>(
  options: List<Description<n>>,
  plans: [Plan<n>],
  whole: Plan<n>,
) {
  require plans.size == options.size, every at, option in options { is_tight(plans[at], option) }
  require every class: Class<n> {
    if plans.is_empty() {
      whole.need(class) == 0 and whole.ends[class.index] == 0
    } else {
      (any plan in plans { plan.need(class) == whole.need(class) })
        and any plan in plans { plan.ends[class.index] == whole.ends[class.index] }
    }
  }

  spec description = Description<n>.alternatives(options)

  claim is_tight(whole, description)

  prove every class: Class<n> {
    can_reach(description, class, whole.need(class))
      and can_end_at(description, class, whole.ends[class.index])
  } by {
    if plans.is_empty() { is_witness(description, Path<n>.steps([]), class, 0) }

    // The option that climbs highest needn't be the one that ends highest.
    if plans.find_where(plan => plan.need(class) == whole.need(class)) is some(at) {
      option_is_witness(options, at, class, whole.need(class))
    }

    if plans.find_where(plan => plan.ends[class.index] == whole.ends[class.index]) is some(at) {
      option_is_witness(options, at, class, whole.ends[class.index])
    }
  }
}

// Whether a path goes through just the first few parts of a sequence.
spec fn begins<n>(parts: [Description<n>], count: Int, path: Path<n>) -> Bool {
  path is :steps(steps)
    and steps.size == count
    and count <= parts.size
    and every at in 0..count { allows(parts[at], steps[at]) }
}

spec fn start_reaches<n>(parts: [Description<n>], count: Int, class: Class<n>, level: Int) -> Bool {
  any path: Path<n> { begins(parts, count, path) and peak(path, class) >= level }
}

spec fn start_ends_at<n>(parts: [Description<n>], count: Int, class: Class<n>, level: Int) -> Bool {
  any path: Path<n> { begins(parts, count, path) and end(path, class) >= level }
}

proof fn go_on<n>(
  parts: [Description<n>],
  count: Int,
  start: Path<n>,
  step: Path<n>,
  class: Class<n>,
  level: Int,
) {
  require 0 <= count < parts.size, begins(parts, count, start), allows(parts[count], step)

  claim if max(peak(start, class), end(start, class) + peak(step, class)) >= level {
    start_reaches(parts, count + 1, class, level)
  }

  claim if end(start, class) + end(step, class) >= level {
    start_ends_at(parts, count + 1, class, level)
  }

  if start is :steps(steps) { one_more_step(steps, step, class) }
}

proof fn start_is_tight<n>(parts: [Description<n>], plans: [Plan<n>], count: Int, class: Class<n>) {
  require plans.size == parts.size, every at, part in parts { is_tight(plans[at], part) }
  require 0 <= count <= parts.size

  spec top = highest(plans[..count], class.index)
  spec finish = total(plans[..count], class.index)

  claim start_reaches(parts, count, class, top) and start_ends_at(parts, count, class, finish)

  decreases count

  if count == 0 {
    prove begins(parts, 0, Path<n>.steps([]))
  } else {
    spec last = count - 1
    start_is_tight(parts, plans, last, class)
    prove every start: Path<n> {
      every step: Path<n> {
        if begins(parts, last, start) and allows(parts[last], step) {
          (max(peak(start, class), end(start, class) + peak(step, class)) < top
              or start_reaches(parts, count, class, top))
            and (end(start, class) + end(step, class) < finish
              or start_ends_at(parts, count, class, finish))
        }
      }
    } by {
      go_on(parts, last, start, step, class, top)
      go_on(parts, last, start, step, class, finish)
    }
  }
}

proof fn sequence_is_tight<n>(parts: List<Description<n>>, plans: [Plan<n>], whole: Plan<n>) {
  require plans.size == parts.size, every at, part in parts { is_tight(plans[at], part) }
  require every class: Class<n> {
    whole.need(class) == highest(plans, class.index)
      and whole.ends[class.index] == total(plans, class.index)
  }

  spec description = Description<n>.sequence(parts)

  claim is_tight(whole, description)

  prove every class: Class<n> {
    can_reach(description, class, whole.need(class))
      and can_end_at(description, class, whole.ends[class.index])
  } by {
    start_is_tight(parts, plans, parts.size, class)
  }
}

// The worst path makes as many passes as it can that raise the level, and climbs in its last.
proof fn worst_passes<n>(
  at_most: Size,
  body: Description<n>,
  pass: Plan<n>,
  class: Class<n>,
  rising: Path<n>,
  climbing: Path<n>,
) {
  require allows(body, rising), end(rising, class) >= pass.ends[class.index]
  require allows(body, climbing), peak(climbing, class) >= pass.need(class)

  spec description = Description<n>.repeat(at_most, body)
  spec top = highest_pass(at_most, pass, class.index)
  spec finish = at_most * max(pass.ends[class.index], 0)

  claim can_reach(description, class, top) and can_end_at(description, class, finish)

  spec count = if pass.ends[class.index] > 0 { at_most } else { 0 }
  end_of_copies(rising, count, class)

  // This path ends highest.
  is_witness(description, Path<n>.steps(copies(rising, count)), class, finish)
  if at_most > 0 {
    spec earlier = max(count - 1, 0)
    end_of_copies(rising, earlier, class)
    one_more_step(copies(rising, earlier), climbing, class)
    prove earlier * end(rising, class) + pass.need(class) >= top

    // This one climbs highest.
    is_witness(description, Path<n>.steps(copies(rising, earlier) + [climbing]), class, top)
  }
}

proof fn repeat_is_tight<n>(at_most: Size, body: Description<n>, pass: Plan<n>, whole: Plan<n>) {
  require is_tight(pass, body)
  require every class: Class<n> {
    whole.need(class) == highest_pass(at_most, pass, class.index)
      and whole.ends[class.index] == at_most * max(pass.ends[class.index], 0)
  }

  spec description = Description<n>.repeat(at_most, body)

  claim is_tight(whole, description)

  prove every class: Class<n> {
    can_reach(description, class, whole.need(class))
      and can_end_at(description, class, whole.ends[class.index])
  } by {
    prove every rising: Path<n> {
      every climbing: Path<n> {
        if allows(body, rising)
            and end(rising, class) >= pass.ends[class.index]
            and allows(body, climbing)
            and peak(climbing, class) >= pass.need(class) {
          can_reach(description, class, whole.need(class))
            and can_end_at(description, class, whole.ends[class.index])
        }
      }
    } by {
      worst_passes(at_most, body, pass, class, rising, climbing)
    }
  }
}
