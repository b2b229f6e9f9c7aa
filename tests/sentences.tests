// A gap between sentences is printed as one space.

import ../src/style { Style }
import ./helpers { convert, proofread, typeset }

fn spaced(draft: Str) -> Text {
  proofread(draft, Style { dashes: :spaced_en, ellipses: :spaced_dots })
}

test proofread {
  // After a stop, and any closing marks.
  "It rained.··We stayed in!···Why?··Note:··Mr.··Lee knew." => "It rained. We stayed in! Why? Note: Mr. Lee knew. []"
  `"Go."··He went.··(He did.)··*Never!*··So.` => "“Go.” He went. (He did.) *Never!* So. []"
  `'Go.\>'··He went.`                         => "“Go.” He went. []"
  "“Go.”··He went."                           => "“Go.” He went. []"
  "Go.··Now.··↵··Here,··then··go."            => "Go. Now.··↵··Here,··then··go. []"
  `[_"'Go?'"_]··So`                           => "[_“‘Go?’”_] So []"
  `12 in.\#"··So`                             => "12 in.\u{2033} So []"
  `“Go.\”··So`                                => `“Go.\”··So []`
  `Go.··{a.··b}··c.··d`                       => `Go. {a.··b}··c. d []`
  // Beside a dash.
  "Stop.··--··Go."                            => "Stop.—Go. []"
  "Mr.··----··left.··-5"                      => "Mr. ——··left. -5 []"
  `"I was--"··He stopped.`                    => "“I was—” He stopped. []"
  "“I was—”··He stopped."                     => "“I was—” He stopped. []"
  `"I was-"··He`                              => "“I was-”··He []"
  "I was—··He"                                => "I was—··He []"
  // Beside an ellipsis, or among dots.
  "Wait...··Then go."                         => "Wait… Then go. []"
  "Wait…··Then go."                           => "Wait… Then go. []"
  "It ended.··. . .··Then"                    => "It ended. … Then []"
  "Wait...··.··So.··.45"                      => "Wait… . So. .45 []"
  "ended.··. . . Then"                        => "ended. … Then []"
  "so.··.··."                                 => "so.··.··. []"
  "So.··.··.··.··Then"                        => "So.··.··.··. Then []"
  // A column counts every space of the draft.
  `It rained.··"Come in.`                     => "It rained. “Come in. [unclosed_speech 1:13]"
  "'So.··'spect so.'"                         => "“So. ’spect so.” [doubtful_apostrophe 1:7]"
  "Go.··So.↵- a.··'Dogs'"                     => "Go. So.↵- a. “Dogs” [doubtful_quote 2:12, split_pause 2:1]"
}

test spaced {
  "Stop.··--··Go."         => "Stop. – Go. []"
  "Wait...··Then go."      => "Wait~.~.~. Then go. []"
  "Wait~.~.~.··Then go."   => "Wait~.~.~. Then go. []"
  "It ended.··. . .··Then" => "It ended. .~.~. Then []"
}

expect proofread("Stop.··--··Go.", Style { dashes: :spaced_en }) == "Stop. – Go. []"

expect proofread(`"I was--"··He stopped.`, Style { dashes: :spaced_en })
  == "“I was –” He stopped. []"

test "other spaces stay as they are" {
  draft = each(
    "*··*··*",
    "Go.··\tNow.",
    "Go.~··Now.",
    "Go.··~Now.",
    "Go.··\u{feff}Now.",
    "Go.··",
    "Go.··\r↵Now.",
    "Go.↵··Now.",
    "Go;··(now)··“so”··on",
    "Go. )··Now.",
    "Go.—··Now.",
    "12 in.\u{2033}··So.′··So",
    `{Go.}··Now.}··So`,
  )
  expect proofread(draft) == "{draft} []" and spaced(draft) == "{draft} []"
}

// No dot here is next to another, so a draft made of these has no pause.
table Piece     | typed: Str | printed: Str | role: Role {
  word          | "so"       | "so"         | :other
  comma         | ","        | ","          | :other
  opening_paren | "("        | "("          | :other
  typed_prime   | "′"        | "′"          | :other
  verbatim      | `{a.  b.}` | `{a.  b.}`   | :other
  full_stop     | "Mr."      | "Mr."        | :stop
  question      | "?"        | "?"          | :stop
  exclamation   | "!"        | "!"          | :stop
  colon         | ":"        | ":"          | :stop
  ellipsis      | "…"        | "…"          | :stop
  apostrophe    | `\'`       | "’"          | :closer
  coded_prime   | `\#"`      | "\u{2033}"   | :closer
  left_quote    | "‘"        | "‘"          | :closer
  right_quote   | "”"        | "”"          | :closer
  closing_paren | ")"        | ")"          | :closer
  bracket       | "]"        | "]"          | :closer
  star          | "*"        | "*"          | :closer
  underscore    | "_"        | "_"          | :closer
}

type Role = stop | closer | other

table Blanks     | typed: Str {
  nothing        | ""
  one_space      | " "
  two_spaces     | "  "
  three_spaces   | "   "
  then_tab       | "  \t"
  after_no_break | "\u{a0}  "
  thin_inside    | "  \u{2009}  "
  wrap           | "  \n  "
  crlf           | "  \r\n"
  blank_line     | "\n  \n  "
}

test "just the gaps after a sentence are closed" (steps: List<(Blanks, Piece)>, style: Style) {
  var draft = "", book = "", has_ended = false
  for (blanks, piece) in steps {
    is_gap = has_ended and blanks is :two_spaces | :three_spaces
    draft.add(blanks.typed + piece.typed)
    book.add((if is_gap { " " } else { blanks.typed }) + piece.printed)
    has_ended = piece.role == :stop or (piece.role == :closer and has_ended and blanks == :nothing)
  }

  expect typeset("{draft}  ", style) == "{book}  "
}

test "a wider gap gives the same book, and moves only the queries on its line" (style: Style) {
  (before, after) = (each("So.", `"Go!"`, "'Why?", "So..."), each(`"On`, "'dogs'", `\<'tis`, `{a`))
  narrow = convert("{before} {after}\n- so", style)
  var wide = convert("{before}    {after}\n- so", style)
  for edit query in wide.queries {
    if query.at.line == 1 and query.at.column > before.size { query.at.column -= 3 }
  }

  expect wide == narrow
}

test "a dash ends a sentence if a closing mark follows it, however it's typed" (
  pieces: List<Piece>,
  style: Style,
) {
  closers = pieces.filter(piece => piece.role == :closer).map(piece => piece.typed).join("")
  gap = each("  ", "   ")
  for dash in ["--", "---", "----", " --", "—", "–", " –", "\n--"] {
    for last in [`"`, "'", `\#"`, "“", ")", "]", "*", "_"] {
      start = "\"I was{dash}{closers}{last}"
      expect typeset("{start}{gap}He", style) == typeset("{start} He", style)
    }
  }

  // A lone hyphen is a dash before a closing quote, and a dash takes in its spaces.
  for end in [` -"`, ` - "`, `-- "`, ` --  "`] {
    start = "\"I was{end}{closers}"
    expect typeset("{start}{gap}He", style) == typeset("{start} He", style)
  }

  for other in [`-"`, `- "`, " -)", "\n-\"", "—", "–", "----", "— ”", "—′", `{—}`] {
    expect typeset("\"I was{other}{gap}He", style).ends_with("{gap}He")
  }
}

// Expects a book in each style of ellipsis, and that a second run in either style leaves it alone.
fn expect_books(draft: Str, with_one_character: Str, with_spaced_dots: Str) {
  expect proofread(draft) == "{with_one_character} []"
  expect spaced(draft) == "{with_spaced_dots} []"
  for book in [with_one_character, with_spaced_dots] {
    expect proofread(book) == "{book} []" and spaced(book) == "{book} []"
  }
}

test "a gap stays among three loose dots, but not between two" {
  expect_books("so.··.", "so. .", "so. .")
  expect_books("so.··. .", "so.··. .", "so.··. .")
  expect_books("so. .···.", "so. .···.", "so. .···.")
  expect_books("so.··.··.··On", "so.··.··. On", "so.··.··. On")
}

test "a gap beside an ellipsis stays if closing it would print what a second run takes for one" {
  expect_books("so.··.··...", "so. . …", "so. .··.~.~.")
  expect_books("so. .··...", "so. . …", "so. .··.~.~.")
  expect_books("so. .··....", "so. .··.…", "so. .··.~.~.~.")
  expect_books("so.··. ...", "so. . …", "so.··. .~.~.")
  expect_books("so...··. .", "so… . .", "so~.~.~.··. .")
}

table Dots         | typed: Str | one_character: Str | spaced: Str | loose_dots: Int {
  one              | "."        | "."                | "."         | 1
  two              | ".."       | ".."               | ".."        | 2
  two_spaced       | ". ."      | ". ."              | ". ."       | 2
  ellipsis         | "..."      | "…"                | ".~.~."     | 0
  spaced_ellipsis  | ". . ."    | "…"                | ".~.~."     | 0
  four             | "...."     | ".…"               | ".~.~.~."   | 0
  printed_ellipsis | ".~.~."    | ".~.~."            | ".~.~."     | 0
  question         | "?"        | "?"                | "?"         | 0
}

test "gaps stay among three dots that aren't in an ellipsis, and are closed elsewhere" (
  steps: List<(Dots, Bool)>,
  has_spaced_dots: Bool,
) {
  pieces = steps.map(step => step.0)
  var draft = "So?", book = "So?"
  for at, (piece, is_wider) in steps {
    before = pieces[..at].reversed().split_where(other => other.loose_dots == 0)[0]
    after = pieces[at..].split_where(other => other.loose_dots == 0)[0]
    is_among_dots = not before.is_empty()
      and not after.is_empty()
      and (before + after).sum(other => other.loose_dots) >= 3
    next = if has_spaced_dots { piece.spaced } else { piece.one_character }
    would_join = "{book.last_bytes(3)} {next}".contains(". . .")
    gap = if is_wider { "···" } else { "··" }
    draft.add(gap + piece.typed)
    book.add((if is_among_dots or would_join { gap } else { " " }) + next)
  }

  expect (if has_spaced_dots { spaced(draft) } else { proofread(draft) }) == "{book} []"
  expect proofread(book) == "{book} []" and spaced(book) == "{book} []"
}
