// How figures are written. None of these shows a figure as 0 unless it really is.
import ./rules/seating { is_met }
import ./rules/target { Goal }

// A loop that hardly leaks can give figures with hundreds of digits.
pub const too_many = 1e12

fn rounded(figure: F64, places: Int) -> Text {
  if figure >= too_many { return "over a trillion" }
  least = 10.0.powi(-places)
  if 0.0 < figure < least / 2.0 { return "<{least.to_fixed(places)}" }
  figure.round_to(places).to_fixed(places).with_commas()
}

pub fn count(figure: F64) -> Text { rounded(figure, 0) }

pub fn calls(figure: F64) -> Text {
  counted = count(figure)
  if counted is "1" | "<1" { "{counted} call" } else { "{counted} calls" }
}

pub fn tenths(figure: F64) -> Text { rounded(figure, 1) }

pub fn hours(figure: F64) -> Text { "{tenths(figure)} h" }

// For a figure that someone typed, which is never rounded.
pub fn entered(figure: F64) -> Text { without_point_zero(figure.without_exponent()).with_commas() }

pub fn people(staff: F64) -> Text {
  if staff == 1.0 { "1 person" } else { "{entered(staff)} people" }
}

pub fn percent(fraction: F64) -> Text { "{without_point_zero(tenths(fraction * 100.0))}%" }

pub fn goal(wanted: Goal) -> Text {
  "{entered(wanted.percent)}% within {entered(wanted.seconds)} s"
}

// This has more places if rounding to a tenth would take it across its goal.
pub fn service(fraction: F64, wanted: Goal) -> Text {
  for places in 1..=12 {
    shown = (fraction * 100.0).round_to(places)
    if is_met(wanted, shown / 100.0) != is_met(wanted, fraction) { continue }
    if places == 1 { break }
    return "{shown.to_fixed(places)}%"
  }

  percent(fraction)
}

pub fn possessive_ending(name: Str) -> Str {
  if name.ends_with("s") { "'" } else { "'s" }
}

// Does the job of a <bdi> where there can't be markup, so that Hebrew or Arabic text doesn't take a
// figure after it to its left.
pub fn isolated(text: Str) -> Text {
  if text.bytes.all(byte => byte < 128) { text } else { "\u{2068}{text}\u{2069}" }
}

fn without_point_zero(text: Str) -> Text { text.strip_suffix(".0") else text }

expect count(1234.5) == "1,235" and count(0.0) == "0" and count(0.2) == "<1" and count(0.5) == "1"
expect count(1e200) == "over a trillion"
expect hours(1999.96) == "2,000.0 h" and hours(0.01) == "<0.1 h"
expect percent(0.125) == "12.5%" and percent(1.0) == "100%"
expect service(0.7996, Goal { percent: 80.0, seconds: 20.0 }) == "79.96%"
expect service(0.8004, Goal { percent: 80.0, seconds: 20.0 }) == "80%"
expect service(0.85243, Goal { percent: 85.24, seconds: 20.0 }) == "85.24%"
expect entered(9.0) == "9" and entered(2.25) == "2.25"
expect people(1.0) == "1 person" and people(18.5) == "18.5 people"
expect possessive_ending("Billing") == "'s" and possessive_ending("Sales") == "'"
