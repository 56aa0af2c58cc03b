// Decides how alike two spellings of a customer's name are.
import text_search
import unicode

// A bit for each of some letters. Every deal meets every line, and these rule out most pairs
// quickly.
type Mask = u64

fn mask_of(text: Str) -> Mask {
  var mask: Mask = 0
  for c in text.chars { mask |= u64(1) << (Int(c) % 64) }
  mask
}

// At least this many of the first's letters aren't in the second.
fn count_missing(ours: Mask, theirs: Mask) -> Int { (ours & ~theirs).count_ones() }

// A name as it was typed, and its words without their case, accents or punctuation. `key_words`
// leaves out the fillers, and the legal forms at the end. It's empty if the name is just fillers or
// punctuation.
type Wording { text: Text, words: List<Text>, key_words: List<Text> }

// What decides whether two names are the same. `letters` is all of a name's words run together, and
// where a filler or a legal form starts, `skips` has its end. The other fields only save time.
type FullName {
  letters: List<Char> = [],
  skips: List<Size?> = [],
  usual: List<Char>,  // `letters` without the fillers, or the legal forms at its end
  present: Mask = 0,  // all of the letters
  needed: Mask = 0,   // those that can't be skipped
}

// One way to write a name, for deciding whether another is similar. It has no fillers and no legal
// form at its end, unless the name has nothing else, but may have one inside. `letters` is its
// words run together.
type Spelling { words: List<List<Char>>, letters: List<Char>, mask: Mask }

pub type Name { full: FullName, spellings: List<Spelling>, initials: List<List<Char>> }

pub type Likeness = same | similar | unrelated

const linking_words = ["and", "of"]

const legal_forms = [
  "ab", "ag", "bv", "co", "company", "corp", "corporation", "gmbh", "inc", "incorporated",
  "limited", "llc", "llp", "lp", "ltd", "nv", "plc", "pte", "pty", "sa", "sarl", "srl",
]

// In a shorter name, one letter's difference is often another company.
const min_letters_for_typo = 6

// An apostrophe doesn't end a word, nor does a period between lone letters. So Macy's and L.L.C.
// are one word each, and Amazon.com is two.
fn split_words(customer: Str) -> List<Text> {
  folded = text_search.fold(customer).replace("'", "").replace("’", "")
  var words = List<Text>()
  for dotted in unicode.split_where(
    folded,
    c => c != '.' and (c.is_space() or unicode.is_punctuation_or_symbol(c)),
  ) {
    var follows_letter = false
    for piece in dotted.split('.') {
      is_letter = piece.char_count() == 1
      if is_letter and follows_letter {
        words[words.size - 1].add(piece)
      } else if not piece.is_empty() {
        words.push(piece)
      }

      follows_letter = is_letter
    }
  }

  words
}

fn is_invisible(c: Char) -> Bool {
  unicode.is_default_ignorable(c) or (unicode.category(c) is :control and not c.is_space())
}

// A name with nothing else in it is left as it is.
fn without_invisibles(customer: Str) -> Text {
  visible = unicode.split_where(customer, is_invisible).join("")
  if visible.is_blank() { customer } else { visible }
}

fn is_filler(word: Str) -> Bool { word == "the" or linking_words.has(word) }

// Whether the word at `at` is a legal form that comes after the first word, not counting fillers.
fn is_added_form(words: [Text], at: Size) -> Bool {
  legal_forms.has(words[at]) and words[..at].any(word => not is_filler(word))
}

fn without_last_forms(take words: List<Text>) -> List<Text> {
  while words.size > 1 and legal_forms.has(words[words.size - 1]) { _ = words.pop() }
  words
}

fn without_any_forms(words: [Text]) -> List<Text> {
  var kept = List<Text>()
  for at, word in words {
    if not is_added_form(words, at) { kept.push(word) }
  }

  kept
}

fn Wording.new(text: Str) -> Wording {
  words = split_words(text)
  key_words = without_last_forms(words.filter(word => not is_filler(word)))
  Wording { text, words, key_words }
}

fn Wording.full_name(self) -> FullName {
  words: List<Text> = if @words.is_empty() { [@text] } else { @words }
  can_skip = not @key_words.is_empty()
  usual = if can_skip { @key_words.join("") } else { words.join("") }
  var full = FullName { usual: usual.char_list() }
  for at, word in words {
    start = full.letters.size
    full.letters.extend(word.char_list())
    full.skips.grow_to(full.letters.size, none)
    full.present |= mask_of(word)
    if can_skip and (is_filler(word) or is_added_form(words, at)) {
      full.skips[start] = full.letters.size
    } else {
      full.needed |= mask_of(word)
    }
  }

  full
}

fn Spelling.new(words: [Text]) -> Spelling {
  joined = words.join("")
  Spelling {
    words: words.map(word => word.char_list()),
    letters: joined.char_list(),
    mask: mask_of(joined),
  }
}

// A name is spelled both with and without its inner legal forms, since the Co in Acme Co West may
// be short for Consulting.
fn Wording.spellings(self) -> List<Spelling> {
  if @key_words.is_empty() { return [Spelling([@text])] }
  [Spelling(@key_words), Spelling(without_any_forms(@key_words))]
}

fn initial(word: Str) -> Char? { word.bytes.decode_char(0)?.0 }

// Initials may count The, the linking words and the legal forms, as TTD, BoA and BBC do, or leave
// them out. A name of one key word has none.
fn Wording.initials(self) -> List<List<Char>> {
  if @key_words.size <= 1 { return [] }
  var found = List<List<Char>>()
  for (has_the, has_links) in [(true, true), (true, false), (false, true), (false, false)] {
    kept = @words.filter(
      word => (has_the or word != "the") and (has_links or not linking_words.has(word))
    )
    for counted in [copy kept, without_last_forms(kept), without_any_forms(kept)] {
      found.push(counted.filter_map(word => initial(word)))
    }
  }

  found
}

fn distinct<T: Equal>(take all: List<T>) -> List<T> {
  var kept = List<T>()
  for value in take all { kept.push_unique(value) }
  kept
}

pub fn Name.new(customer: Str) -> Name {
  visible = Wording(without_invisibles(customer))
  full = visible.full_name()

  // The name is also tried with its invisible characters, so that ignoring them loses no match.
  wordings: List<Wording> = if visible.text == customer {
    [visible]
  } else {
    [visible, Wording(customer)]
  }

  Name {
    full,
    spellings: distinct(wordings.flat_map(wording => wording.spellings())),
    initials: distinct(wordings.flat_map(wording => wording.initials())),
  }
}

// Whether leaving out some fillers and legal forms gives both the same letters. Which ones depends
// on the other name: Pepsi-Co keeps its Co to match PepsiCo, and drops it to match Pepsi.
fn can_match(a: FullName, b: FullName) -> Bool {
  var open: List<(Int, Int)> = [(0, 0)], seen = Set<(Int, Int)>()
  while open.pop() is some((i, j)) {
    if i == a.letters.size and j == b.letters.size { return true }
    if a.letters.get(i) == b.letters.get(j) { open.push((i + 1, j + 1)) }
    if a.skips.get(i) is some(some(end)) and seen.add((end, j)) { open.push((end, j)) }
    if b.skips.get(j) is some(some(end)) and seen.add((i, end)) { open.push((i, end)) }
  }

  false
}

// Gives the answer of `can_match`, but skips its search for nearly all names.
fn are_same(a: FullName, b: FullName) -> Bool {
  if a.usual == b.usual { return true }
  count_missing(a.needed, b.present) == 0
    and count_missing(b.needed, a.present) == 0
    and can_match(a, b)
}

// Whether `short` is `long` with letters left out after the first, as Mfg is for Manufacturing.
fn abbreviates(short: [Char], long: [Char]) -> Bool {
  if short.first() != long.first() or long.any(c => c.is_digit()) { return false }
  var found = 0
  for c in long {
    if short.get(found) == c { found += 1 }
  }

  found == short.size
}

// Whether `short` is a run of the whole words of `long`, however it's spaced.
fn is_inside(short: Spelling, long: Spelling) -> Bool {
  size = short.letters.size
  if size > long.letters.size { return false }

  var start = 0, end = 0, first = 0
  for word in long.words {
    end += word.size
    while end - start > size {
      start += long.words[first].size
      first += 1
    }

    if end - start == size and long.letters[start..end] == short.letters { return true }
  }

  false
}

// Whether one name is the start of the other, allowing for abbreviations. One word has to be the
// same in both, since Meta alone isn't Metal Works.
fn start_alike(a: Spelling, b: Spelling) -> Bool {
  // An abbreviation keeps its first letter, which rules out most names quickly.
  if a.letters.first() != b.letters.first() { return false }

  var shares_word = false
  for at in 0..min(a.words.size, b.words.size) {
    if a.words[at] == b.words[at] {
      shares_word = true
    } else if not abbreviates(a.words[at], b.words[at])
        and not abbreviates(b.words[at], a.words[at]) {
      return false
    }
  }

  shares_word
}

fn is_acronym(short: Name, long: Name) -> Bool {
  short.spellings.any(spelling => long.initials.has(spelling.letters))
}

// Whether one letter was added, dropped or changed, or two neighbors were swapped. Digits don't
// count as typos, since Store 12 isn't Store 13.
fn differ_by_typo(a: [Char], b: [Char]) -> Bool {
  shorter = min(a.size, b.size)
  if max(a.size, b.size) < min_letters_for_typo { return false }

  var start = 0, end = 0
  while start < shorter and a[start] == b[start] { start += 1 }
  while start + end < shorter and a[a.size - 1 - end] == b[b.size - 1 - end] { end += 1 }

  left = a[start..a.size - end]
  right = b[start..b.size - end]
  is_swap = left is [first, second] and right == [second, first]
  (is_swap or (left.size <= 1 and right.size <= 1))
    and not left.any(c => c.is_digit())
    and not right.any(c => c.is_digit())
}

fn are_alike(a: Spelling, b: Spelling) -> Bool {
  (only_in_a, only_in_b) = (count_missing(a.mask, b.mask), count_missing(b.mask, a.mask))
  start_alike(a, b)
    or (only_in_a == 0 and is_inside(a, b))
    or (only_in_b == 0 and is_inside(b, a))
    or (only_in_a <= 1 and only_in_b <= 1 and differ_by_typo(a.letters, b.letters))
}

fn are_similar(a: Name, b: Name) -> Bool {
  a.spellings.any(ours => b.spellings.any(theirs => are_alike(ours, theirs)))
    or is_acronym(a, b)
    or is_acronym(b, a)
}

pub fn compare(a: Name, b: Name) -> Likeness {
  if are_same(a.full, b.full) { :same } else if are_similar(a, b) { :similar } else { :unrelated }
}
