// Decides how alike two spellings of a customer's name are.
import text_search
import unicode

// A name without its case, accents, punctuation or legal form. `letters` is its words run together.
pub type Name { words: List<List<Char>>, letters: List<Char>, initials: List<Char> }

pub type Likeness = same | similar | unrelated

const linking_words = ["the", "and", "of"]

const legal_forms = [
  "ab", "ag", "bv", "co", "company", "corp", "corporation", "gmbh", "inc", "incorporated",
  "limited", "llc", "llp", "lp", "ltd", "nv", "plc", "pte", "pty", "sa", "sarl", "srl",
]

// In a shorter name, one letter's difference is often another company.
const min_letters_for_typo = 6

fn significant_words(customer: Str) -> List<Text> {
  // Periods and apostrophes don't end a word, so that L.L.C. and Macy's are one each.
  folded = text_search.fold(customer).replace(".", "").replace("'", "").replace("’", "")
  var words = List<Text>()
  for word in unicode.split_where(
    folded,
    c => c.is_space() or unicode.is_punctuation_or_symbol(c),
  ) {
    if not word.is_empty() and not linking_words.has(word) { words.push(word) }
  }

  while words.size > 1 and legal_forms.has(words[words.size - 1]) { _ = words.pop() }
  if words.is_empty() { [customer] } else { words }
}

pub fn Name.new(customer: Str) -> Name {
  words = significant_words(customer).map(word => word.char_list())
  Name {
    letters: words.flat_map(word => word),
    initials: words.filter_map(word => word.first()),
    words,
  }
}

// Whether `short` is `long` with letters left out after the first, as Mfg is for Manufacturing.
fn abbreviates(short: [Char], long: [Char]) -> Bool {
  if short == long { return true }
  if short.first() != long.first() or long.any(c => c.is_digit()) { return false }
  var found = 0
  for c in long {
    if short.get(found) == c { found += 1 }
  }

  found == short.size
}

// Whether one name is the start of the other, allowing for abbreviations after the first word.
fn start_alike(a: Name, b: Name) -> Bool {
  if a.words[0] != b.words[0] { return false }
  for at in 1..min(a.words.size, b.words.size) {
    if not abbreviates(a.words[at], b.words[at]) and not abbreviates(b.words[at], a.words[at]) {
      return false
    }
  }

  true
}

fn is_acronym(short: Name, long: Name) -> Bool {
  long.words.size > 1 and short.letters == long.initials
}

// Whether one letter was added, dropped or changed, or two neighbors were swapped. Digits don't
// count as typos, since Store 12 isn't Store 13.
fn differ_by_typo(a: [Char], b: [Char]) -> Bool {
  shorter = min(a.size, b.size)
  if max(a.size, b.size) < min_letters_for_typo { return false }

  var start = 0, end = 0
  while start < shorter and a[start] == b[start] { start += 1 }
  while start + end < shorter and a[a.size - 1 - end] == b[b.size - 1 - end] { end += 1 }

  left = a[start..a.size - end]
  right = b[start..b.size - end]
  is_swap = left is [first, second] and right == [second, first]
  (is_swap or (left.size <= 1 and right.size <= 1))
    and not left.any(c => c.is_digit())
    and not right.any(c => c.is_digit())
}

pub fn compare(a: Name, b: Name) -> Likeness {
  if a.letters == b.letters { return :same }
  is_similar = start_alike(a, b)
    or is_acronym(a, b)
    or is_acronym(b, a)
    or differ_by_typo(a.letters, b.letters)
  if is_similar { :similar } else { :unrelated }
}
