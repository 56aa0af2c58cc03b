table Example      | a: Str                    | b: Str                                 | likeness: Likeness {
  legal_form       | "Acme, Inc."              | "ACME Corporation"                     | :same
  dotted_form      | "Hooli L.L.C."            | "hooli"                                | :same
  accents          | "Société Générale S.A."   | "Societe Generale"                     | :same
  linking          | "The Procter & Gamble Co" | "Procter and Gamble"                   | :same
  spacing          | "Wal-Mart"                | "Walmart"                              | :same
  apostrophe       | "Macy’s"                  | "Macys"                                | :same
  plain_apostrophe | "L'Oreal"                 | "Loreal SA"                            | :same
  quoted_word      | "Macy's East"             | "Macys"                                | :similar
  linked_by_of     | "Bank of Montreal"        | "Bank Montreal"                        | :same
  two_forms        | "Hooli Co. Ltd."          | "Hooli"                                | :same
  form_in_middle   | "Acme - West"             | "Acme Corp - West"                     | :same
  form_before_note | "Acme (US)"               | "Acme Inc (US)"                        | :same
  joined_form      | "Pepsi-Co"                | "PepsiCo"                              | :same
  joined_link      | "Bank-of-America"         | "BankofAmerica"                        | :same
  invisible        | "Acme"                    | "Acme\u{200B}"                         | :same
  initial_of_the   | "TTD"                     | "The Trade Desk"                       | :similar
  same_number      | "Clinic 12"               | "Clinic 12 North"                      | :similar
  six_letters      | "Globex"                  | "Glovex"                               | :similar
  form_respaced    | "Acme Co Op"              | "Acme Coop"                            | :same
  hyphenated_form  | "Pepsi-Co"                | "Pepsi"                                | :same
  form_in_a_run    | "Corp West"               | "Acme Corp West"                       | :similar
  form_shortened   | "Acme Co West"            | "Acme Consulting West"                 | :similar
  form_misspelled  | "Acme Corp West"          | "Acme Crop West"                       | :similar
  middle_initial   | "ACW"                     | "Acme Corp West"                       | :similar
  no_form_initial  | "AW"                      | "Acme Corp West"                       | :similar
  invisible_letter | "Hooli\u{200B}"           | "Hoola\u{200B}"                        | :similar
  longer           | "Globex"                  | "Globex International Holdings"        | :similar
  abbreviated      | "Stark Mfg Intl"          | "Stark Manufacturing International"    | :similar
  acronym          | "I.B.M."                  | "International Business Machines Corp" | :similar
  changed_letter   | "Initech"                 | "Initeck"                              | :similar
  dropped_letter   | "Umbrella"                | "Umbrela"                              | :similar
  swapped_letters  | "Northwind"               | "Nortwhind"                            | :similar
  domain           | "Amazon"                  | "Amazon.com, Inc."                     | :similar
  form_after_dot   | "Acme"                    | "Acme.Inc"                             | :same
  start_respaced   | "Walmart"                 | "Wal-Mart Stores"                      | :similar
  start_dotted     | "J.P. Morgan"             | "JPMorgan Chase"                       | :similar
  first_shortened  | "Natl Grid"               | "National Grid"                        | :similar
  initial_of_form  | "BBC"                     | "The British Broadcasting Corporation" | :similar
  initial_of_link  | "BoA"                     | "Bank of America Corp"                 | :similar
  last_word        | "Disney"                  | "The Walt Disney Company"              | :similar
  middle_word      | "Deere"                   | "John Deere Canada"                    | :similar
  middle_respaced  | "Walmart"                 | "Grupo Wal-Mart de Mexico"             | :similar
  end_of_a_word    | "Chase"                   | "Purchase Partners"                    | :unrelated
  words_apart      | "John Canada"             | "John Deere Canada"                    | :unrelated
  words_reordered  | "Deere John"              | "John Deere Canada"                    | :unrelated
  middle_shortened | "Deere Fin"               | "John Deere Financial"                 | :unrelated
  first_word_only  | "First Solar"             | "First National Bank"                  | :unrelated
  part_of_a_word   | "Meta"                    | "Metal Works"                          | :unrelated
  shared_last_word | "Stark Systems"           | "Acme Systems"                         | :unrelated
  all_shortened    | "Meta Wks"                | "Metal Works"                          | :unrelated
  form_as_initial  | "AI"                      | "Acme Inc"                             | :unrelated
  short_names      | "Nike"                    | "Nile"                                 | :unrelated
  five_letters     | "Hooli"                   | "Hoola"                                | :unrelated
  two_letters_off  | "Northwind"               | "Northward"                            | :unrelated
  other_initial    | "Stark West"              | "Stark Northwest"                      | :unrelated
  extra_letter     | "Stark Mfx"               | "Stark Manufacturing"                  | :unrelated
  third_word       | "Stark Mfg East"          | "Stark Mfg North"                      | :unrelated
  one_initial      | "A"                       | "Acme"                                 | :unrelated
  numbered         | "Clinic 12"               | "Clinic 13"                            | :unrelated
  longer_number    | "Clinic 1"                | "Clinic 12"                            | :unrelated
  same_form        | "Nike Inc"                | "Nile Inc"                             | :unrelated
  form_alone       | "The Limited"             | "Acme Limited"                         | :unrelated
  only_invisible   | "\u{200B}"                | "Acme"                                 | :unrelated
  only_links       | "The"                     | "Of"                                   | :unrelated
  only_legal_forms | "The Limited"             | "The Company"                          | :unrelated
  only_punctuation | "?"                       | "-"                                    | :unrelated
  other_script     | "東京商事"                | "大阪商事"                             | :unrelated
}

test "names are compared as a person would" {
  example = each(Example.all)
  expect compare(Name(example.a), Name(example.b)) == example.likeness
  expect compare(Name(example.b), Name(example.a)) == example.likeness
}

test "a legal form is ignored anywhere after the first word" {
  forms =
    "AB AG BV Co Company Corp Corporation GmbH Inc Incorporated Limited LLC LLP LP Ltd NV PLC "
      + "Pte Pty SA SARL SRL"
  article = each("", "The ")
  for form in forms.words() {
    expect compare(Name("Acme {form}"), Name("Acme")) == :same
    expect compare(Name("Acme {form} West"), Name("Acme West")) == :same
    expect compare(Name("Acme {form} West"), Name("Acme West Coast")) == :similar
    expect compare(Name("{article}{form} Acme"), Name("Acme")) == :similar
  }
}

test "any name is the same as itself, and order doesn't matter" (a: Text, b: Text) {
  expect compare(Name(a), Name(a)) == :same
  expect compare(Name(a), Name(b)) == compare(Name(b), Name(a))
}

// Each word with its abbreviation.
const vocabulary = [
  ("National", "Natl"),
  ("Bank", "Bk"),
  ("America", "Amer"),
  ("Systems", "Sys"),
  ("Manufacturing", "Mfg"),
]

type Word = Int where 0 <= it < 5

fn is_related(a: Str, b: Str) -> Bool {
  compare(Name(a), Name(b)) is not :unrelated and compare(Name(b), Name(a)) is not :unrelated
}

test "a name is related to its start, its abbreviations and its initials" (drawn: [Word; 4]) {
  chosen = drawn[..each(2..5)]
  words: List<Text> = chosen.map(at => "{vocabulary[at].0}")
  full = "{each("", "The ")}{words.join(each(" ", "-", ".", " of "))}{each("", ", Inc.", ".Inc")}"
  for size in 1..=words.size {
    for separator in ["", " ", "-", "."] { expect is_related(words[..size].join(separator), full) }
  }

  for at in 0..words.size {
    var shortened = copy words
    shortened[at] = vocabulary[chosen[at]].1
    expect is_related(shortened.join(" "), full)
  }

  initials =
    words.map(word => "{word[..1]}").join(if full.contains(" of ") { each("", "o") } else { "" })
  expect is_related(initials, full)
  if full.starts_with("The ") { expect is_related("T{initials}", full) }
  if full.contains("Inc") { expect is_related("{initials}I", full) }
}

test "a name is related to any run of its whole words, and not to one that cuts a word" (
  drawn: [Word; 4],
) {
  words: List<Text> = drawn.map(at => "{vocabulary[at].0}")
  full = "{each("", "The ")}{words.join(each(" ", "-", ".", " of "))}{each("", " and Company")}"
  for start in 0..words.size {
    for end in start + 1..=words.size {
      run = words[start..end]
      for separator in ["", " ", "-", "."] { expect is_related(run.join(separator), full) }
      expect is_related("The {run.join(" ").upper_ascii()}, Inc.", full)

      // Two letters are cut, since one could be a misspelling.
      letters = run.join("")
      for cut in [letters[2..], letters[..letters.size - 2]] {
        expect compare(Name(cut), Name(full)) == :unrelated
      }
    }
  }
}

const pieces = ["Acme", "West", "12", "Co", "Inc", "SA", "of", "and", "the"]
const marks = ["", " ", "-", ".", ", ", "'", " & ", " (", "/"]
const added_forms = ["", "", " Corp ", ", Ltd. ", " S.A. ", "-GmbH-"]
const invisibles = ["", "", "\u{200B}", "\u{2060}", "\u{FEFF}", "\u{200E}", "\u{FE0F}", "\u{1}"]

// What's typed before one piece of a name, and inside it.
data Typing { mark: u8, form: u8, invisible: u8 }

fn pick(choices: [Str], drawn: u8) -> Str {
  from choices

  choices[Int(drawn) % choices.size]
}

fn typed(chosen: [u8], typings: [Typing]) -> Text {
  var text = "Pepsi"
  for at, drawn in chosen {
    (piece, typing) = (pick(pieces, drawn), typings[at])
    text += "{pick(added_forms, typing.form)}{pick(marks, typing.mark)}"
    text += "{piece[..1]}{pick(invisibles, typing.invisible)}{piece[1..]}"
  }

  text
}

test "names are the same whatever their punctuation, legal forms and invisible characters" (
  drawn: [u8; 4],
  ours: [Typing; 4],
  theirs: [Typing; 4],
) {
  chosen = drawn[..each(1..5)]
  name = Name(typed(chosen, ours))
  expect compare(name, Name(typed(chosen, theirs))) == :same
  expect compare(name, Name("{typed(chosen, theirs)} East")) != :same
}

test "the shortcuts never change whether two names are the same" (ours: [u8; 3], theirs: [u8; 3]) {
  a = Name(ours[..each(0..4)].map(drawn => pick(pieces, drawn)).join(each("", " ")))
  b = Name(theirs[..each(0..4)].map(drawn => pick(pieces, drawn)).join(" "))
  expect are_same(a.full, b.full) == can_match(a.full, b.full)
}
