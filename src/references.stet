// Reads an order number as people type it.
import unicode

// Only `parse` makes one, so `==` says whether two refs are the same, and none is a placeholder.
pub type Reference { key: Text }

const placeholders = ["na", "none", "tbd"]

type Kind = letter | digit | separator

// A mark, such as an accent or a vowel sign, is part of the letter that it follows.
fn kind_of(c: Char, previous: Kind) -> Kind {
  match unicode.category(c) {
    :decimal_number => :digit
    :nonspacing_mark | :spacing_mark if previous is :letter => :letter
    else => if unicode.is_letter(c) { :letter } else { :separator }
  }
}

// The runs of letters, in lower case, and the runs of digits, written with 0 to 9.
fn split_runs(text: Str) -> List<Text> {
  var runs = List<Text>(), previous = Kind.separator
  for c in unicode.name_key(text).chars {
    kind = kind_of(c, previous)
    if kind is not :separator {
      if kind != previous { runs.push("") }
      edit run = runs[runs.size - 1]
      if unicode.digit_value(c) is some(digit) { run.add_int(digit) } else { run.push_char(c) }
    }

    previous = kind
  }

  runs
}

// Returns none for an empty cell, or a placeholder such as N/A, - or 000.
pub fn parse(text: Str) -> Reference? {
  runs = split_runs(text)

  // This leaves a run of zeros empty, but it still has its place in the key.
  trimmed = runs.map(run => run[run.bytes.skip(0, "0")..])
  if trimmed.all(run => run.is_empty()) or placeholders.has(runs.join("")) { return none }
  Reference { key: trimmed.join("-") }
}
