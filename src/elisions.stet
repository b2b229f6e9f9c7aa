// The words that take an apostrophe: elisions such as 'tis before them, and endings such as comin'
// after them.

import ./chars
import ./spelling { first_word, folded, is_word_char, word_ends_at }
import ./utf8 { decoded, encoded }
import ./words { word_set }

// An entry in the author's list is malformed, so it could never match.
pub data BadElision {
  // Its position in the list, counted from 0.
  index: Size,
}

pub BadElision is Shown {
  fn text(self) -> Text {
    "elision {@index + 1} isn't a single word, as in 'ome, comin' or Bros.'"
  }
}

// A listed word can never follow an opening single quote, so this leaves out those that often
// begin a speech, such as "er", "ow", "round" and "till".
const built_in = "bout cause cos em ere gainst im n neath nuff scuse tain til tis tisn twas twasn tween twere tweren twill twixt twon twould twouldn"

// The character at `at` is a straight single quote before a word that's built in or is in `own`.
pub spec fn is_elision(text: [Char], at: Int, own: [u8]) -> Bool {
  0 <= at < text.size and text[at] == '\'' and is_listed(folded(first_word(text[at + 1..])), own)
}

spec fn is_listed(word: [Char], own: [u8]) -> Bool {
  built_in.word_list().has(encoded(word))
    or any entry in own.word_list() { adds(entry) and entry_word(entry) == word }
}

spec fn entry_word(entry: [u8]) -> [Char] { folded(first_word(without_apostrophe(entry))) }

spec fn after_word(entry: [u8]) -> [Char] {
  rest = without_apostrophe(entry)
  rest[first_word(rest).size..]
}

// The entry is an elision, as in ome, 'ome and 'avin', but not in comin'.
spec fn adds(entry: [u8]) -> Bool {
  decoded(entry).first() is some('\'' | '’') or after_word(entry).size == 0
}

spec fn without_apostrophe(entry: [u8]) -> [Char] {
  typed = decoded(entry)
  if typed.first() is some('\'' | '’') { typed[1..] } else { typed }
}

pub spec fn are_well_formed(entries: [List<u8>]) -> Bool {
  every entry in entries {
    is_utf8(entry)
      and entry_word(entry).size > 0
      and after_word(entry) is [] | ['\'' | '’'] | ['.', '\'' | '’']
  }
}

// The brief's own example, in case `is_elision` were never true.
pub proof fn tis_is_an_elision(text: [Char], own: [u8]) {
  require text is ['\'', 't' | 'T', 'i' | 'I', 's' | 'S', ' ' | ',' | '.' | '-' | '"' | '\n', ..]

  claim is_elision(text, 0, own)

  word_ends_at(text[1..], 3)
  prove built_in.word_list().has("tis")
}

pub type Elisions {
  words: Set<Text>,
  // Each has its full stop, if it was listed with one.
  endings: Set<Text>,
  pub readonly own: ProofOnly<List<u8>>,
}
  claim every word in built_in.word_list() { @words.has(word) }
  claim every entry in @own.word_list() { not adds(entry) or has_entry(@words, entry) }

spec fn has_entry(words: Set<Text>, entry: [u8]) -> Bool {
  any word in words { word.bytes == encoded(entry_word(entry)) }
}

// Returns the built-in list with the author's own entries, such as 'ome, ome, comin' and Bros.'.
pub fn Elisions.new(own: [u8]) -> Elisions {
  claim succeeds == are_well_formed(own.word_list())
  claim if succeeds { result.own == own }

  var words = word_set(built_in), endings = Set<Text>()
  for index, entry in own.words().list() {
    invariant are_well_formed(own.word_list()[..index])
    invariant every known in built_in.word_list() { words.has(known) }
    invariant every earlier in own.word_list()[..index] {
      not adds(earlier) or has_entry(words, earlier)
    }

    typed = entry.utf8()?.char_list() else fail BadElision { index }
    prove typed == decoded(entry)
    parsed = Entry.of(typed) else fail BadElision { index }
    if parsed.is_elision { words.add(parsed.word) }
    if parsed.ending is some(ending) { endings.add(ending) }
  }

  Elisions { words, endings, own: proof_only(own) }
}

// What one entry of the author's list says about a word, whose case is folded.
type Entry { word: Text, is_elision: Bool, ending: Text? = none }

fn Entry.of(typed: [Char]) -> Entry? {
  has_apostrophe = typed.first() is some('\'' | '’')
  rest = if has_apostrophe { typed[1..] } else { typed }
  end = chars.run_end(rest, 0, chars.is_word)
  if end == 0 { return none }
  word = chars.word_at(rest, 0)
  match rest[end..] {
    [] => Entry { word, is_elision: true }
    ['\'' | '’'] => Entry { word, is_elision: has_apostrophe, ending: word }
    ['.', '\'' | '’'] => Entry { word, is_elision: has_apostrophe, ending: word + "." }
    else => none
  }
}

// Returns true if the character at `at` is a straight single quote before a listed word.
pub fn Elisions.begins_at(self, text: [Char], at: Size) -> Bool {
  require at < text.size

  claim if is_elision(text, at, @own) { result }

  text[at] == '\'' and @words.has(chars.word_at(text, at + 1))
}

// Returns true if the character at `at` is a straight single quote after a listed ending.
pub fn Elisions.ends_at(self, text: [Char], at: Size) -> Bool {
  require at < text.size

  if text[at] != '\'' or @endings.is_empty() { return false }
  end = chars.run_start(text, at, chars.is_emphasis)
  has_stop = chars.at(text, end - 1) == '.'
  word = chars.word_at(text, chars.run_start(text, end - Int(has_stop), chars.is_word))
  @endings.has(if has_stop { word + "." } else { word })
}
