// What each kind of figure may be, as its field puts it to someone whose entry was refused.
import fields { Fields }
import ../rules/additions { GirderCount, Skew }
import ../rules/units { Azimuth, Coordinate, Deduction, Length, Margin, Percent, Pounds }

// A figure is in tenths, or else is a whole number.
pub data Range { words: Text, has_tenths: Bool }

pub const azimuth = range_of<Azimuth>()
pub const coordinate = range_of<Coordinate>()
pub const deduction = range_of<Deduction>()
pub const girder_count = range_of<GirderCount>()
pub const length = range_of<Length>()
pub const margin = range_of<Margin>()
pub const percent = range_of<Percent>()
pub const pounds = range_of<Pounds>()
pub const skew = range_of<Skew>()

// The words are the message of the type's `where`, which is what Stet judges an entry by.
fn range_of<T: Fields>() -> Range {
  :checked(number, some(rule)) = fields.shape<T>() else panic("every figure's type has a range")
  Range { words: rule.message, has_tenths: number is :decimal(1) }
}

// For the job's rigging or a rigging change, whose least value depends on the job. Their types have
// the same greatest one.
pub fn rigging(least: Int) -> Range {
  Range { words: "Enter {least.with_commas()} to 10,000,000 lb.", has_tenths: false }
}

// Stet knows only their types, so it takes a figure that would leave a girder no rigging.
pub fn rigging_refusal(figure: Int, least: Int) -> Text? {
  if figure >= least { return none }
  "Every girder needs at least 1 lb of rigging. {rigging(least).words}"
}

pub fn Range.advice(self, typed: Str) -> Text {
  decimals = typed.trim().cut('.').1?.size else 0
  if @has_tenths and decimals > 1 { return "{@words} Use at most one decimal place." }
  if not @has_tenths and decimals > 0 { return "{@words} Use a whole number." }
  @words
}

expect length.advice("2000.5") == "Enter 0.1 to 1,000 ft."
expect length.advice("70.25") == "Enter 0.1 to 1,000 ft. Use at most one decimal place."
expect percent.advice("87.5") == "Enter 1 to 100 percent. Use a whole number."
expect rigging(-3199).advice("abc") == "Enter -3,199 to 10,000,000 lb."
