// The rules in NOTES.md, on drafts that are mostly punctuation, in every style.

import ../punctuate { Filter, Output }
import ../src/decoder { NotUtf8 }
import ../src/style { Style }
import ./helpers { convert, joined, run, typeset }

table Piece        | typed: Str {
  single           | "'"
  double           | "\""
  hyphen           | "-"
  two_hyphens      | "--"
  dot              | "."
  two_dots         | ".."
  spaced_dot       | " ."
  space            | " "
  two_spaces       | "  "
  question_mark    | "?"
  tab              | "\t"
  line_feed        | "\n"
  blank_line       | "\n\n"
  crlf             | "\r\n"
  open_brace       | "\{"
  close_brace      | "}"
  comma            | ","
  star             | "*"
  digits           | "49"
  capital          | "Él"
  plural           | "boys"
  tis              | "tis"
  curly_opener     | "“"
  curly_apostrophe | "’"
  dash             | "—"
  backslash        | `\`
  opening_code     | `\<`
  closing_code     | `\>`
  prime_code       | `\#`
}

fn draft_of(pieces: [Piece]) -> Text { pieces.map(piece => piece.typed).join("") }

// Each word, with the line that it's on.
fn words_of(text: Str) -> List<(Int, Text)> {
  var words = List<(Int, Text)>()
  for number, line in text.split('\n').list() {
    var spaced = ""
    for c in line.chars {
      spaced.push_char(if c is 'a'..='z' | 'É' | '0'..='9' { c } else { ' ' })
    }

    for word in spaced.words() { words.push((number, word)) }
  }

  words
}

fn blank_lines_of(text: Str) -> List<Text?> {
  text.split('\n').map(line => if line.is_blank() { copy line } else { none })
}

fn marks_of(text: Str) -> List<Char> {
  text.char_list().filter(c => c is '\'' | '"' | '‘' | '’' | '“' | '”' | '′' | '\u{2033}')
}

test "words and paragraph breaks never change" (pieces: List<Piece>, style: Style) {
  draft = draft_of(pieces)
  book = typeset(draft, style)
  expect words_of(book) == words_of(draft)
  expect blank_lines_of(book) == blank_lines_of(draft)
  expect book.count("\r\n") == draft.count("\r\n")
}

test "a verbatim passage is untouched" (
  before: List<Piece>,
  inside: List<Piece>,
  after: List<Piece>,
  style: Style,
) {
  passage = "\{start{draft_of(inside.filter(piece => piece != :close_brace))}end}"
  expect typeset(draft_of(before) + passage + draft_of(after), style).contains(passage)
}

test "a listed elision always gets an apostrophe" (
  before: List<Piece>,
  after: List<Piece>,
  style: Style,
) {
  prose = draft_of(before.filter(piece => piece != :open_brace))
  expect typeset("{prose}'Twas {draft_of(after)}", style).contains("’Twas")
}

test "a coded mark is printed as its code says" (
  before: List<Piece>,
  after: List<Piece>,
  style: Style,
) {
  (typed, allowed) = each(
    (`\<'`, "‘“"),
    (`\<"`, "‘“"),
    (`\>'`, "’”"),
    (`\>"`, "’”"),
    (`\'`, "’"),
    (`\#'`, "′"),
    (`\#"`, "\u{2033}"),
  )
  prose = draft_of(before.filter(piece => piece != :open_brace))
  rest = draft_of(after.filter(piece => piece != :tis))
  book = typeset(prose + typed + rest, style)
  printed = marks_of(book)[marks_of(prose).size]
  expect allowed.char_list().has(printed)
}

test "a code that says what's so already changes no text" (
  before: List<Piece>,
  after: List<Piece>,
  style: Style,
) {
  (lead, code, rest) =
    each(("", `\`, "'tis "), ("don", `\`, "'t"), (" ", `\<`, `"So`), ("so.", `\>`, `" so`))
  start = draft_of(before.filter(piece => piece != :open_brace)) + " " + lead
  end = rest + draft_of(after)
  expect typeset(start + code + end, style) == typeset(start + end, style)
}

test "a second run changes nothing, even in another style" (
  pieces: List<Piece>,
  style: Style,
  other: Style,
) {
  book = typeset(draft_of(pieces), style)
  expect typeset(book, style) == book
  expect typeset(book, other) == book
}

test "a second run changes no short run of hyphens, dots and spaces" {
  style = each(Style {}, Style { dashes: :spaced_en, ellipses: :spaced_dots })
  var drafts: List<Text> = [""]
  for _ in 0..6 {
    drafts = drafts.flat_map(draft => ["-", ".", " ", "a"].map(next => draft + next))
  }

  book = typeset(drafts.join("\n"), style)
  expect typeset(book, style) == book
}

test "a second run changes no short run of dots and gaps, even in another style" {
  styles = [Style {}, Style { ellipses: :spaced_dots }]
  var drafts: List<Text> = ["."]
  for _ in 0..6 {
    drafts =
      drafts.flat_map(draft => [".", " .", "  .", "  ...", "\u{a0}."].map(next => draft + next))
  }

  book = typeset(drafts.join("\n"), styles[each(0, 1)])
  for style in styles { expect typeset(book, style) == book }
}

test "the chunks make no difference" (pieces: List<Piece>, style: Style, size: u8) {
  draft = draft_of(pieces)
  bytes = draft.bytes
  expect run(bytes.chunks(size % 7 + 1).map(chunk => copy chunk), style) == convert(draft, style)
}

type ChunkSize = Int where 0 <= it <= 12

// A spoiled chunk has the draft's next bytes and then a bad one, so those have to be pushed again.
type Push { size: ChunkSize, is_spoiled: Bool }

test "empty, uneven and refused chunks make no difference" (
  pieces: List<Piece>,
  style: Style,
  pushes: List<Push>,
) {
  draft = draft_of(pieces)
  bytes = draft.bytes
  var filter = Filter.new(style), parts = List<Output>(), taken = 0
  for push in pushes {
    chunk = bytes[taken..].first_items(push.size)
    if push.is_spoiled {
      sent = bytes[..taken + chunk.size]
      bad_byte = sent.find_invalid_utf8() else sent.size
      expect filter.push(concat([chunk, [0xff]])) fails NotUtf8 { offset: bad_byte }
    } else {
      parts.push(filter.push(chunk))
      taken += chunk.size
    }
  }

  parts.push(filter.push(bytes[taken..]))
  parts.push(filter.finish())
  expect joined(parts) == convert(draft, style)
}

test "the two ways to type an ellipsis give the same book" (
  before: List<Piece>,
  after: List<Piece>,
  style: Style,
) {
  start = draft_of(before.filter(piece => piece != :open_brace)) + each(` "`, " '", `."`, "*")
  end = " so" + draft_of(after)
  expect typeset("{start}. . .{end}", style) == typeset("{start}...{end}", style)
}

test "a dot that begins a word is part of the word" (before: List<Piece>, style: Style) {
  word = each("45", "bashrc", "élan")
  start = draft_of(before) + each("a... ", "a . . . ", "a.... ", "a--", ` "`)
  expect typeset("{start}.{word}", style) == typeset("{start}X{word}", style).replace("X", ".")
}
