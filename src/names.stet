// Decides how alike two spellings of a customer's name are.
import text_search
import unicode

// A name without its case, accents, punctuation or legal form. `letters` is its words run together.
pub type Name { words: List<List<Char>>, letters: List<Char>, initials: List<List<Char>> }

pub type Likeness = same | similar | unrelated

const linking_words = ["and", "of"]

const legal_forms = [
  "ab", "ag", "bv", "co", "company", "corp", "corporation", "gmbh", "inc", "incorporated",
  "limited", "llc", "llp", "lp", "ltd", "nv", "plc", "pte", "pty", "sa", "sarl", "srl",
]

// In a shorter name, one letter's difference is often another company.
const min_letters_for_typo = 6

// An apostrophe doesn't end a word, nor does a period between lone letters. So Macy's and L.L.C.
// are one word each, and Amazon.com is two.
fn split_words(customer: Str) -> List<Text> {
  folded = text_search.fold(customer).replace("'", "").replace("’", "")
  var words = List<Text>()
  for dotted in unicode.split_where(
    folded,
    c => c != '.' and (c.is_space() or unicode.is_punctuation_or_symbol(c)),
  ) {
    var follows_letter = false
    for piece in dotted.split('.') {
      is_letter = piece.char_count() == 1
      if is_letter and follows_letter {
        words[words.size - 1].add(piece)
      } else if not piece.is_empty() {
        words.push(piece)
      }

      follows_letter = is_letter
    }
  }

  words
}

fn without_legal_forms(take words: List<Text>) -> List<Text> {
  while words.size > 1 and legal_forms.has(words[words.size - 1]) { _ = words.pop() }
  words
}

// Initials may count the linking words and the legal form, as BoA and BBC do, or leave them out.
fn possible_initials(spellings: [List<Text>]) -> List<List<Char>> {
  var found = List<List<Char>>()
  for words in spellings {
    for counted in [copy words, without_legal_forms(words)] {
      found.push_unique(counted.filter_map(word => word.char_list().first()))
    }
  }

  found
}

pub fn Name.new(customer: Str) -> Name {
  linked = split_words(customer).filter(word => word != "the")
  unlinked = linked.filter(word => not linking_words.has(word))
  words: List<List<Char>> = if unlinked.is_empty() {
    [customer.char_list()]
  } else {
    without_legal_forms(unlinked).map(word => word.char_list())
  }

  Name {
    letters: words.flat_map(word => word),
    initials: if words.size > 1 { possible_initials([linked, unlinked]) } else { [] },
    words,
  }
}

// Whether `short` is `long` with letters left out after the first, as Mfg is for Manufacturing.
fn abbreviates(short: [Char], long: [Char]) -> Bool {
  if short.first() != long.first() or long.any(c => c.is_digit()) { return false }
  var found = 0
  for c in long {
    if short.get(found) == c { found += 1 }
  }

  found == short.size
}

// Whether `short` is a run of the whole words of `long`, however it's spaced.
fn is_inside(short: Name, long: Name) -> Bool {
  size = short.letters.size
  if size > long.letters.size { return false }

  var start = 0, end = 0, first = 0
  for word in long.words {
    end += word.size
    while end - start > size {
      start += long.words[first].size
      first += 1
    }

    if end - start == size and long.letters[start..end] == short.letters { return true }
  }

  false
}

// Whether one name is the start of the other, allowing for abbreviations. One word has to be the
// same in both, since Meta alone isn't Metal Works.
fn start_alike(a: Name, b: Name) -> Bool {
  var shares_word = false
  for at in 0..min(a.words.size, b.words.size) {
    if a.words[at] == b.words[at] {
      shares_word = true
    } else if not abbreviates(a.words[at], b.words[at])
        and not abbreviates(b.words[at], a.words[at]) {
      return false
    }
  }

  shares_word
}

fn is_acronym(short: Name, long: Name) -> Bool { long.initials.has(short.letters) }

// Whether one letter was added, dropped or changed, or two neighbors were swapped. Digits don't
// count as typos, since Store 12 isn't Store 13.
fn differ_by_typo(a: [Char], b: [Char]) -> Bool {
  shorter = min(a.size, b.size)
  if max(a.size, b.size) < min_letters_for_typo { return false }

  var start = 0, end = 0
  while start < shorter and a[start] == b[start] { start += 1 }
  while start + end < shorter and a[a.size - 1 - end] == b[b.size - 1 - end] { end += 1 }

  left = a[start..a.size - end]
  right = b[start..b.size - end]
  is_swap = left is [first, second] and right == [second, first]
  (is_swap or (left.size <= 1 and right.size <= 1))
    and not left.any(c => c.is_digit())
    and not right.any(c => c.is_digit())
}

pub fn compare(a: Name, b: Name) -> Likeness {
  if a.letters == b.letters { return :same }
  is_similar = start_alike(a, b)
    or is_inside(a, b)
    or is_inside(b, a)
    or is_acronym(a, b)
    or is_acronym(b, a)
    or differ_by_typo(a.letters, b.letters)
  if is_similar { :similar } else { :unrelated }
}
