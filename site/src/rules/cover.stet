// Chooses as few options as it can that together cover every item that any of them covers.

// Whether an option covers each item. All the options in one search have the same size.
pub type Coverage = List<Bool>

pub const step_limit = 2000

// `chosen` has the indexes of some options.
pub data Cover { chosen: List<Size>, ran_out_of_steps: Bool }

pub spec fn covers(options: [Coverage], option: Int, item: Int) -> Bool {
  0 <= option < options.size and 0 <= item < options[option].size and options[option][item]
}

pub spec fn is_covered(options: [Coverage], chosen: [Size], item: Int) -> Bool {
  any option in chosen { covers(options, option, item) }
}

// Every item that an option covers is covered by a chosen one, or else is still missing.
pub spec fn covers_all_but(options: [Coverage], chosen: [Size], missing: [Int]) -> Bool {
  every coverage in options {
    every item, is_in in coverage {
      if is_in { is_covered(options, chosen, item) or missing.has(item) }
    }
  }
}

// If the search runs out of steps, it returns the best that it has found.
pub fn fewest(options: [Coverage], steps: Int = step_limit) -> Cover {
  require options.all(coverage => coverage.size == options[0].size)
  claim covers_all_but(options, result.chosen, [])
  claim every other: List<Size> {
    if covers_all_but(options, other, []) and not result.ran_out_of_steps {
      result.chosen.size <= other.size
    }
  }

  first = options.first() else return Cover { chosen: [], ran_out_of_steps: false }
  useful = undominated(options)
  holders = List.filled_by(first.size, item => useful.filter(option => options[option][item]))

  // The item that the fewest options cover goes first, since it branches the least.
  items = List.filled_by(first.size, item => item).filter(item => not holders[item].is_empty())
  var search = Search { options, holders, steps_left: steps }
  search.extend([], items.sorted_by(item => holders[item].size))
  chosen = search.best else panic("the first descent always ends in a cover")
  Cover { chosen, ran_out_of_steps: search.steps_left <= 0 }
}

// One of `others` covers all that this option does.
spec fn is_matched(options: [Coverage], option: Int, others: [Size]) -> Bool {
  0 <= option < options.size and any other in others {
    every item, is_in in options[option] {
      if is_in { covers(options, other, item) }
    }
  }
}

// Leaves out each option that covers nothing more than some other one does.
fn undominated(options: [Coverage]) -> List<Size> {
  claim every option in 0..options.size { is_matched(options, option, result) }

  var distinct = Map<Coverage, Size>()
  for i, option in options {
    invariant every coverage, at in distinct { at < options.size and options[at] == coverage }
    invariant every earlier in 0..i { distinct.has(options[earlier]) }

    _ = distinct.get_or_insert(option, i)
  }

  var kept = List<Size>()
  largest_first = distinct.values().sorted_by(at => -options[at].count(is_in => is_in))
  prove every coverage in options {
    any at in largest_first { options[at] == coverage }
  }

  for done, i in largest_first {
    invariant every earlier in largest_first[..done] { is_matched(options, earlier, kept) }

    if not kept.any(other => includes(options[other], options[i])) { kept.push(i) }
  }

  kept
}

fn includes(larger: Coverage, smaller: Coverage) -> Bool {
  claim if result {
    every item, is_in in smaller { not is_in or (item < larger.size and larger[item]) }
  }

  smaller.size.all_below(item => larger[item] or not smaller[item])
}

// `holders` has the options that are worth trying for each item.
type Search {
  options: [Coverage],
  holders: [List<Size>],
  steps_left: Int,
  best: List<Size>? = none,
}
  claim every item, holding in @holders {
    every option in 0..@options.size {
      if covers(@options, option, item) { is_matched(@options, option, holding) }
    }
  }
  claim if @best is some(best) { covers_all_but(@options, best, []) }

spec fn is_within(best: List<Size>?, size: Int) -> Bool {
  best is some(found) and found.size <= size
}

spec fn covers_each(options: [Coverage], chosen: [Size], items: [Int]) -> Bool {
  every item in items { is_covered(options, chosen, item) }
}

fn Search.extend(edit self, chosen: List<Size>, missing: [Int]) {
  proved require covers_all_but(@options, chosen, missing)
  claim identical(@options, old @options) and identical(@holders, old @holders)
  claim @steps_left <= old @steps_left
  claim if old @best is some(earlier) { is_within(@best, earlier.size) }

  // No way of covering what's missing does better than the best that's been found.
  claim every other: List<Size> {
    if @steps_left > 0 and covers_each(@options, other, missing) {
      is_within(@best, chosen.size + other.size)
    }
  }

  if @best is some(best) {
    if @steps_left <= 0 or chosen.size + min(missing.size, 1) >= best.size { return }
  }

  item = missing.first() else {
    @best = chosen
    return
  }

  @steps_left -= 1
  branches = @holders[item].map(option => {
    (option, missing.filter(other => not @options[option][other]))
  })

  in_order = branches.sorted_by(branch => branch.1.size)
  for done, (option, rest) in in_order {
    // The best only improves, and no way of finishing a branch that's been tried would beat it.
    invariant identical(@options, old @options) and identical(@holders, old @holders)
    invariant @steps_left <= old @steps_left
    invariant if old @best is some(earlier) { is_within(@best, earlier.size) }
    invariant every tried in in_order[..done] {
      every other: List<Size> {
        if @steps_left > 0 and covers_each(@options, other, tried.1) {
          is_within(@best, chosen.size + 1 + other.size)
        }
      }
    }

    @extend((copy chosen) + [option], rest)
  }

  // Any other way has an option for `item`. Some branch covers all that it does, and so the other
  // options would finish that branch.
  prove every other: List<Size> {
    if @steps_left > 0 and covers_each(@options, other, missing) {
      is_within(@best, chosen.size + other.size)
    }
  } by {
    if other.find_where(option => covers(@options, option, item)) is some(at) {
      spec fewer = other[..at] + other[at + 1..]
      prove is_matched(@options, other[at], @holders[item])
      prove every holder in @holders[item] {
        any tried in in_order { tried.0 == holder }
      }

      prove every tried in in_order {
        every left in tried.1 { missing.has(left) and not covers(@options, tried.0, left) }
      }

      prove every left in missing {
        covers(@options, other[at], left) or is_covered(@options, fewer, left)
      }

      prove any tried in in_order { covers_each(@options, fewer, tried.1) }
    }
  }
}
