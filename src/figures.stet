// How the report rounds its numbers, and lines them up.
import unicode { Align }
import ./mechanics { negligible_length }

// Adding zero keeps a tiny negative number from printing as -0.
pub fn fixed(value: F64, places: Int) -> Text { (value.round_to(places) + 0.0).to_fixed(places) }

pub fn rounded_up(length: F64) -> Text { fixed((length - negligible_length).ceil(), 0) }

// It's rounded down, so that a margin is never overstated, and an overload never shows as 0%.
pub fn margin(usage: F64) -> Text {
  claim if usage >= 0.0 { result.starts_with("-") == (usage > 1.0) }
  claim if 0.0 <= usage <= 1e12 {
    (100.0 * (1.0 - usage)).floor().to_int() is some(percent) and result == "{percent}%"
  }

  spare = percent_spare(usage)
  if spare.to_int() is some(percent) { "{percent}%" } else { "-{fixed(-spare, 0)}%" }
}

pub fn percent_spare(usage: F64) -> F64 { (100.0 * (1.0 - usage)).floor() }

// Indents a table. `alignments` has an l or an r for each column.
pub fn columns(rows: [List<Text>], alignments: Str) -> Text {
  sides = alignments.bytes.map(letter => if letter == 'r' { Align.right } else { Align.left })
  unicode.format_table(rows, sides).lines().map(line => "  {line.trim_end()}\n").join("")
}

expect margin(0.251) == "74%" and margin(1.0) == "0%" and margin(1.0000001) == "-1%"
expect margin(1e18) == "-100000000000000000000%"
expect fixed(-0.04, 1) == "0.0" and fixed(-0.06, 1) == "-0.1"
