// Words whose first letters are dropped, so that the mark before them is an apostrophe.

import ./chars
import ./spelling { first_word, folded, is_word_char, word_ends_at }
import ./utf8 { decoded, encoded }
import ./words { word_set }

// One of the author's elisions isn't a single word, so it could never match.
pub data BadElision {
  // Its position in the list, counted from 0.
  index: Size,
}

pub BadElision is Shown {
  fn text(self) -> Text { "elision {@index + 1} isn't a single word" }
}

// A listed word can never follow an opening single quote, so this leaves out those that often
// begin a speech, such as "er", "ow", "round" and "till".
const built_in = "bout cause cos em ere gainst im n neath nuff scuse tain til tis tisn twas twasn tween twere tweren twill twixt twon twould twouldn"

// The character at `at` is a straight single quote before a word that's built in or is in `own`.
pub spec fn is_elision(text: [Char], at: Int, own: [u8]) -> Bool {
  0 <= at < text.size and text[at] == '\'' and is_listed(folded(first_word(text[at + 1..])), own)
}

spec fn is_listed(word: [Char], own: [u8]) -> Bool {
  built_in.word_list().has(encoded(word))
    or any entry in own.word_list() { entry_word(entry) == word }
}

spec fn entry_word(entry: [u8]) -> [Char] { folded(without_apostrophe(entry)) }

spec fn without_apostrophe(entry: [u8]) -> [Char] {
  typed = decoded(entry)
  if typed.first() is some('\'' | '’') { typed[1..] } else { typed }
}

pub spec fn are_single_words(entries: [List<u8>]) -> Bool {
  every entry in entries {
    word = without_apostrophe(entry)
    is_utf8(entry) and word.size > 0 and every c in word { is_word_char(c) }
  }
}

// The brief's own example, in case `is_elision` were never true.
pub proof fn tis_is_an_elision(text: [Char], own: [u8]) {
  require text is ['\'', 't' | 'T', 'i' | 'I', 's' | 'S', ' ' | ',' | '.' | '-' | '"' | '\n', ..]

  claim is_elision(text, 0, own)

  word_ends_at(text[1..], 3)
  prove built_in.word_list().has("tis")
}

pub type Elisions { words: Set<Text>, pub readonly own: ProofOnly<List<u8>> }
  claim every word in built_in.word_list() { @words.has(word) }
  claim every entry in @own.word_list() { has_entry(@words, entry) }

spec fn has_entry(words: Set<Text>, entry: [u8]) -> Bool {
  any word in words { word.bytes == encoded(entry_word(entry)) }
}

// Returns the built-in list with the author's own words, which may be written as 'ome or as ome.
pub fn Elisions.new(own: [u8]) -> Elisions {
  claim succeeds == are_single_words(own.word_list())
  claim if succeeds { result.own == own }

  var words = word_set(built_in)
  for index, entry in own.words().list() {
    invariant are_single_words(own.word_list()[..index])
    invariant every known in built_in.word_list() { words.has(known) }
    invariant every earlier in own.word_list()[..index] { has_entry(words, earlier) }

    typed = entry.utf8()?.char_list() else fail BadElision { index }
    word = if typed.first() is some('\'' | '’') { typed[1..] } else { typed }
    if word.is_empty() or not word.all(chars.is_word) { fail BadElision { index } }
    prove typed == decoded(entry)
    proof word_ends_at(word, word.size)
    words.add(chars.word_at(word, 0))
  }

  Elisions { words, own: proof_only(own) }
}

// Returns true if the character at `at` is a straight single quote before a listed word.
pub fn Elisions.begins_at(self, text: [Char], at: Size) -> Bool {
  require at < text.size

  claim if is_elision(text, at, @own) { result }

  text[at] == '\'' and @words.has(chars.word_at(text, at + 1))
}
