// Reads a load chart that was typed, or copied from a spreadsheet or a PDF.
import unicode
import ./chart { Chart, Row }
import ./units { Feet, Length, Pounds }

pub type Problem =
  | empty
  | bad_line(number: Int)
  | repeated_reach(number: Int)
  | other_unit(word: Text)

const other_units: List<Text> = [
  "m", "meter", "metre", "kg", "kilogram", "t", "ton", "tonne", "kn", "kip",
]

// Each line has a reach in feet and a capacity in pounds, and the first may be a heading. A line
// that isn't understood refuses the whole chart, since skipping it might hide the weakest row.
pub fn read(text: Str) -> Chart {
  var found = Chart {}
  for index, line in text.lines() {
    if found.rows.is_empty() and other_unit_in(line) is some(word) { fail Problem.other_unit(word) }
    is_heading = found.rows.is_empty() and not line.bytes.any(byte => byte.is_digit())
    if line.is_blank() or is_heading { continue }
    row = read_row(line) else fail Problem.bad_line(index + 1)
    if found.has_row_at(row.reach) { fail Problem.repeated_reach(index + 1) }
    found.set(row)
  }

  if found.rows.is_empty() { fail Problem.empty }
  found
}

// An apostrophe doesn't start a new word, or "Don't" would name the ton.
fn other_unit_in(heading: Str) -> Text? {
  plain = heading.replace("’", "'")
  for piece in unicode.split_where(plain, c => c != '\'' and not unicode.is_letter(c)) {
    (word, _) = unicode.trim_where(piece, c => c == '\'').cut('\'')
    lower = word.lower_ascii()
    if other_units.any(unit => lower == unit or lower == "{unit}s") { return word }
  }

  none
}

fn read_row(line: Str) -> Row? {
  trimmed = line.trim()

  // "45,500" could be a capacity that has lost its reach.
  if read_whole_number(trimmed) is not none { return none }
  end = try trimmed.bytes.find_in(ascii_set(" \t,"))
  reach = try Feet.read(trimmed[..end])
  rest = trimmed[end + 1..]

  // "30,500,400" could be three columns.
  if trimmed[end] == ',' and not rest.starts_with(" ") and rest.has(',') { return none }
  capacity = try read_whole_number(rest.trim())
  Row { reach: try Length.of(reach), capacity: try Pounds.of(capacity) }
}

// Commas may only mark thousands, so that a third column can't be run into the capacity.
fn read_whole_number(text: Str) -> Int? {
  number = try text.replace(",", "").to_int()
  if text == "{number}" or text == number.with_commas() { number } else { none }
}
