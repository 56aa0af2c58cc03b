table Example      | a: Str                    | b: Str                                 | likeness: Likeness {
  legal_form       | "Acme, Inc."              | "ACME Corporation"                     | :same
  dotted_form      | "Hooli L.L.C."            | "hooli"                                | :same
  accents          | "Société Générale S.A."   | "Societe Generale"                     | :same
  linking          | "The Procter & Gamble Co" | "Procter and Gamble"                   | :same
  spacing          | "Wal-Mart"                | "Walmart"                              | :same
  apostrophe       | "Macy’s"                  | "Macys"                                | :same
  longer           | "Globex"                  | "Globex International Holdings"        | :similar
  abbreviated      | "Stark Mfg Intl"          | "Stark Manufacturing International"    | :similar
  acronym          | "I.B.M."                  | "International Business Machines Corp" | :similar
  changed_letter   | "Initech"                 | "Initeck"                              | :similar
  dropped_letter   | "Umbrella"                | "Umbrela"                              | :similar
  swapped_letters  | "Northwind"               | "Nortwhind"                            | :similar
  first_word_only  | "First Solar"             | "First National Bank"                  | :unrelated
  part_of_a_word   | "Meta"                    | "Metal Works"                          | :unrelated
  short_names      | "Nike"                    | "Nile"                                 | :unrelated
  numbered         | "Clinic 12"               | "Clinic 13"                            | :unrelated
  longer_number    | "Clinic 1"                | "Clinic 12"                            | :unrelated
  only_legal_forms | "The Limited"             | "The Company"                          | :unrelated
  only_punctuation | "?"                       | "-"                                    | :unrelated
  other_script     | "東京商事"                | "大阪商事"                             | :unrelated
}

test "names are compared as a person would" {
  example = each(Example.all)
  expect compare(Name(example.a), Name(example.b)) == example.likeness
  expect compare(Name(example.b), Name(example.a)) == example.likeness
}

test "any name is the same as itself, and order doesn't matter" (a: Text, b: Text) {
  expect compare(Name(a), Name(a)) == :same
  expect compare(Name(a), Name(b)) == compare(Name(b), Name(a))
}
