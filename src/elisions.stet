// Words whose first letters are dropped, so that the mark before them is an apostrophe.

import ./chars
import ./words { word_set }

// One of the author's elisions isn't a single word, so it could never match.
pub data BadElision {
  // Its position in the list, counted from 0.
  index: Size,
}

pub BadElision is Shown {
  fn text(self) -> Text { "elision {@index + 1} isn't a single word" }
}

// A listed word can never follow an opening single quote, so this leaves out those that often
// begin a speech, such as "er", "ow", "round" and "till".
const built_in = "bout cause cos em ere gainst im n neath nuff scuse tain til tis tisn twas twasn tween twere twill twixt twon twould"

pub type Elisions { words: Set<Text> }

// Returns the built-in list with the author's own words, which may be written as 'ome or as ome.
pub fn Elisions.new(own: [u8]) -> Elisions {
  var words = word_set(built_in)
  for index, entry in own.words().list() {
    typed = entry.utf8() else fail BadElision { index }
    word = (typed.strip_prefix("'") else typed.trim_prefix("’")).char_list()
    if word.is_empty() or not word.all(chars.is_word) { fail BadElision { index } }
    words.add(chars.word_at(word, 0))
  }

  Elisions { words }
}

// Returns true if the character at `at` is a straight single quote before a listed word.
pub fn Elisions.begins_at(self, text: [Char], at: Size) -> Bool {
  require at < text.size

  text[at] == '\'' and @words.has(chars.word_at(text, at + 1))
}
