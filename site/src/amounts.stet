// Dough as she reads it. A `Tally` and a `Layer` always count pieces. The rows here are made from
// those, and each of their amounts says whether it's in pieces or in grams.
import fields
import ./dough { Flavor }

// `mark` follows a number in a table, and `word` follows one in a sentence.
pub table Unit | heading: Str | mark: Str | word: Str {
  pieces       | "Pieces"     | ""        | " pieces"
  grams        | "Weight"     | " g"      | " g"
}

pub data Amount { number: Int, unit: Unit }

pub fn in_pieces(number: Int) -> Amount { Amount { number, unit: :pieces } }

pub fn in_grams(number: Int) -> Amount { Amount { number, unit: :grams } }

pub fn Amount.for_table(self) -> Text { "{@number.with_commas()}{@unit.mark}" }

pub fn Amount.for_sentence(self) -> Text { "{@number.with_commas()}{@unit.word}" }

pub data TallyRow { flavor: Flavor, good: Amount, trimmed: Amount, in_press: Amount, total: Amount }
TallyRow is fields.Fields

pub data LayerRow { flavor: Flavor, first_row: Int, last_row: Int, amount: Amount }
LayerRow is fields.Fields

pub data CourseRows { first_column: Int, last_column: Int, layers: List<LayerRow> }
