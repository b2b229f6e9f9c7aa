// The words that take an apostrophe: elisions such as 'tis before them, and endings such as comin'
// after them.

import ./chars
import ./spec/spelling { emphasis_ends_at, first_word, folded, next_word, word_ends_at }
import ./spec/utf8 { decoded, encoded }
import ./words { word_set }

// An entry in the author's list is malformed, or takes off a word that isn't built in.
pub data BadElision {
  // Its position in the list, counted from 0.
  index: Size,
}

pub BadElision is Shown {
  fn text(self) -> Text {
    "elision {@index + 1} isn't a word to add, as in 'ome, comin' or Bros.', or a built-in one to take off, as in -cause"
  }
}

// A listed word can never follow an opening single quote, so this leaves out those that often
// begin a speech, such as "er", "ow", "round" and "till".
const built_in = "bout cause cos em ere gainst im n neath nuff scuse tain til tis tisn twas twasn tween twere tweren twill twixt twon twould twouldn"

// The character at `at` is a straight single quote before a listed word, as in 'tis and '*Tis*.
pub spec fn is_elision(text: [Char], at: Int, own: [u8]) -> Bool {
  0 <= at < text.size
    and text[at] == '\''
    and is_listed(encoded(folded(next_word(text[at + 1..]))), own.word_list())
}

// It's added, or else is built in and isn't taken off. The word is folded, and in UTF-8.
spec fn is_listed(word: [u8], entries: [List<u8>]) -> Bool {
  is_added(word, entries) or (built_in.word_list().has(word) and not is_taken_off(word, entries))
}

// Entries such as ome, 'ome and 'avin' add an elision, but comin' doesn't.
spec fn is_added(word: [u8], entries: [List<u8>]) -> Bool {
  any entry in entries {
    parts = parts_of(decoded(entry))
    parts.word == word and not parts.has_hyphen and (parts.has_apostrophe or parts.rest.size == 0)
  }
}

spec fn is_taken_off(word: [u8], entries: [List<u8>]) -> Bool {
  any entry in entries {
    parts = parts_of(decoded(entry))
    parts.word == word and parts.has_hyphen
  }
}

// An entry's parts, in the order that they're typed.
spec data Parts { has_hyphen: Bool, has_apostrophe: Bool, word: List<u8>, rest: List<Char> }

spec fn parts_of(entry: [Char]) -> Parts {
  has_hyphen = entry.first() == '-'
  has_apostrophe = entry.get(Int(has_hyphen)) is some('\'' | '’')
  bare = entry[Int(has_hyphen) + Int(has_apostrophe)..]
  word = first_word(bare)
  Parts { has_hyphen, has_apostrophe, word: encoded(folded(word)), rest: bare[word.size..] }
}

pub spec fn are_well_formed(entries: [List<u8>]) -> Bool {
  every entry in entries { is_utf8(entry) and is_well_formed(parts_of(decoded(entry))) }
}

spec fn is_well_formed(parts: Parts) -> Bool {
  is_one_word(parts)
    and (not parts.has_hyphen or (built_in.word_list().has(parts.word) and parts.rest.size == 0))
}

spec fn is_one_word(parts: Parts) -> Bool {
  parts.word.size > 0 and parts.rest is [] | ['\'' | '’'] | ['.', '\'' | '’']
}

// The brief's own example, in case `is_elision` were never true.
pub proof fn tis_is_an_elision(text: [Char], own: [u8]) {
  require text is ['\'', 't' | 'T', 'i' | 'I', 's' | 'S', ' ' | ',' | '.' | '-' | '"' | '\n', ..]
  require not is_taken_off("tis", own.word_list())

  claim is_elision(text, 0, own)

  word_ends_at(text[1..], 3)
  prove built_in.word_list().has("tis")
}

pub type Elisions {
  words: Set<Text>,
  // Each has its full stop, if it was listed with one.
  endings: Set<Text>,
  pub readonly own: ProofOnly<List<u8>>,
}
  claim every word: Text { @words.has(word) == is_listed(word, @own.word_list()) }

// Returns the built-in list with the author's own entries, such as 'ome, ome, comin' and -cause.
pub fn Elisions.new(own: [u8]) -> Elisions {
  claim succeeds == are_well_formed(own.word_list())
  claim if succeeds { result.own == own }

  known = word_set(built_in)
  var added = Set<Text>(), taken_off = Set<Text>(), endings = Set<Text>()
  for index, entry in own.words().list() {
    invariant are_well_formed(own.word_list()[..index])
    invariant every word: Text { added.has(word) == is_added(word, own.word_list()[..index]) }
    invariant every word: Text {
      taken_off.has(word) == is_taken_off(word, own.word_list()[..index])
    }

    typed = entry.utf8()?.char_list() else fail BadElision { index }
    prove typed == decoded(entry)
    parsed = Entry.of(typed) else fail BadElision { index }
    if parsed.has_hyphen {
      if parsed.ending is not none or not known.has(parsed.word) { fail BadElision { index } }
      taken_off.add(parsed.word)
    } else {
      if parsed.is_elision { added.add(parsed.word) }
      if parsed.ending is some(ending) { endings.add(ending) }
    }
  }

  Elisions { words: known.difference(taken_off).union(added), endings, own: proof_only(own) }
}

// An entry of the author's list, with its case folded.
type Entry { has_hyphen: Bool, word: Text, is_elision: Bool, ending: Text? = none }

fn Entry.of(typed: [Char]) -> Entry? {
  spec parts = parts_of(typed)

  claim (result is not none) == is_one_word(parts)
  claim if result is some(entry) {
    entry.has_hyphen == parts.has_hyphen
      and entry.word.bytes == parts.word
      and entry.is_elision == (parts.has_apostrophe or parts.rest.size == 0)
      and (entry.ending is none) == (parts.rest.size == 0)
  }

  has_hyphen = typed.first() == '-'
  has_apostrophe = typed.get(Int(has_hyphen)) is some('\'' | '’')
  rest = typed[Int(has_hyphen) + Int(has_apostrophe)..]
  end = chars.run_end(rest, 0, chars.is_word)
  proof word_ends_at(rest, end)
  if end == 0 { return none }
  word = chars.word_at(rest, 0)
  match rest[end..] {
    [] => Entry { has_hyphen, word, is_elision: true }
    ['\'' | '’'] => Entry { has_hyphen, word, is_elision: has_apostrophe, ending: word }
    ['.', '\'' | '’'] => Entry { has_hyphen, word, is_elision: has_apostrophe, ending: word + "." }
    else => none
  }
}

// Returns true if the character at `at` is a straight single quote before a listed word.
pub fn Elisions.begins_at(self, text: [Char], at: Size) -> Bool {
  require at < text.size

  claim result == is_elision(text, at, @own)

  if text[at] != '\'' { return false }
  start = chars.run_end(text, at + 1, chars.is_emphasis)
  proof emphasis_ends_at(text[at + 1..], start - at - 1)
  @words.has(chars.word_at(text, start))
}

// Returns true if the character at `at` is a straight single quote after a listed ending.
pub fn Elisions.ends_at(self, text: [Char], at: Size) -> Bool {
  require at < text.size

  if text[at] != '\'' or @endings.is_empty() { return false }
  end = chars.run_start(text, at, chars.is_emphasis)
  has_stop = chars.at(text, end - 1) == '.'
  word = chars.word_at(text, chars.run_start(text, end - Int(has_stop), chars.is_word))
  @endings.has(if has_stop { word + "." } else { word })
}
