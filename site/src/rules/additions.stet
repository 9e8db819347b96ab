// Putting new things on the plan, each with an id and a name that aren't in use.
import ./edits { Item }
import ./job { Job, Position }
import ./point { Point }

pub fn add_position(edit plan: Job, center: Point) -> Item {
  id = first_free(n => plan.positions.any(it => it.id == n or it.name == letters(n)))
  plan.positions.push(Position { id, name: letters(id), center })
  :position(id)
}

pub fn replace_positions(edit plan: Job, centers: [Point]) {
  plan.positions.clear()
  for edit girder in plan.girders { girder.position = none }
  for center in centers { _ = add_position(edit plan, center) }
}

fn first_free(is_taken: fn(Int) -> Bool) -> Int {
  var number = 1
  while is_taken(number) { number += 1 }
  number
}

// Counts as a spreadsheet's columns do.
fn letters(number: Int) -> Text {
  if number <= 0 { return "" }
  "{letters((number - 1) / 26)}{Char(u8('A' + (number - 1) % 26))}"
}

expect [1, 26, 27, 53].map(letters) == ["A", "Z", "AA", "BA"]
