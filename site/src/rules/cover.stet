// Chooses as few options as it can that together cover every item that any of them covers.

// Whether an option covers each item. All the options in one search have the same size.
pub type Coverage = List<Bool>

pub const step_limit = 2000

// Returns the indexes of the chosen options. They're the fewest possible, unless the search runs
// out of steps. It then returns the best that it has found, which still covers everything.
pub fn fewest(options: [Coverage], steps: Int = step_limit) -> List<Size> {
  first = options.first() else return []
  useful = undominated(options)
  holders = List.filled_by(first.size, item => useful.filter(option => options[option][item]))

  // The item that the fewest options cover goes first, since it branches the least.
  items = List.filled_by(first.size, item => item).filter(item => not holders[item].is_empty())
  var search = Search { options, holders, steps_left: steps }
  search.extend([], items.sorted_by(item => holders[item].size))
  search.best else panic("the first descent always ends in a cover")
}

// Leaves out each option that covers nothing more than some other one does.
fn undominated(options: [Coverage]) -> List<Size> {
  var distinct = Map<Coverage, Size>()
  for i, option in options { _ = distinct.get_or_insert(option, i) }

  var kept = List<Size>()
  for i in distinct.values().sorted_by(at => -options[at].count(covers => covers)) {
    if not kept.any(other => includes(options[other], options[i])) { kept.push(i) }
  }

  kept
}

fn includes(larger: Coverage, smaller: Coverage) -> Bool {
  smaller.size.all_below(item => larger[item] or not smaller[item])
}

type Search {
  options: [Coverage],
  holders: [List<Size>],
  steps_left: Int,
  best: List<Size>? = none,
}

fn Search.extend(edit self, chosen: List<Size>, missing: [Int]) {
  if @best is some(best) {
    if @steps_left <= 0 or chosen.size + min(missing.size, 1) >= best.size { return }
  }

  item = missing.first() else {
    @best = chosen
    return
  }

  @steps_left -= 1
  branches = @holders[item].map(option => {
    (option, missing.filter(other => not @options[option][other]))
  })

  for (option, rest) in branches.sorted_by(branch => branch.1.size) {
    @extend((copy chosen) + [option], rest)
  }
}
