import ../punctuate { Filter, Output }
import ../src/queries { Position, Query }
import ../src/style { Style }

// Returns all that a draft gives when it's pushed in these chunks.
pub fn run(chunks: [List<u8>], style: Style = Style {}, elisions: Str = "") -> Output {
  var filter = Filter.new(style, elisions), parts = List<Output>()
  for chunk in chunks { parts.push(filter.push(chunk)) }
  parts.push(filter.finish())
  joined(parts)
}

pub fn joined(parts: [Output]) -> Output {
  Output {
    text: parts.map(part => part.text).join(""),
    queries: parts.flat_map(part => part.queries),
  }
}

// Returns all that a draft gives when it's pushed whole.
pub fn convert(draft: Str, style: Style = Style {}, elisions: Str = "") -> Output {
  run([copy draft.bytes], style, elisions)
}

// Returns the text that a whole draft becomes.
pub fn typeset(draft: Str, style: Style = Style {}, elisions: Str = "") -> Text {
  convert(draft, style, elisions).text
}

// Returns each query's concern, line and column.
pub fn listed(queries: [Query]) -> Text {
  queries.map(query => "{query.concern.name} {query.at.line}:{query.at.column}").join(", ")
}

// Returns the text that a whole draft becomes, and then its queries in brackets. Both texts are
// written as `shown` writes them.
pub fn proofread(draft: Str, style: Style = Style {}, elisions: Str = "") -> Text {
  typed = draft.replace("¶", "\n\n").replace("↵", "\n").replace("·", " ").replace("~", "\u{a0}")
  out = convert(typed, style, elisions)
  "{shown(out.text)} [{listed(out.queries)}]"
}

// Makes a text's spaces easy to see. A ¶ is a blank line, ↵ is a line break, ~ is a no-break space,
// and · is each space in a run of two or more.
pub fn shown(text: Str) -> Text {
  lines = text.replace("\n\n", "¶").replace("\n", "↵")
  lines.replace("\u{a0}", "~").replace("  ", "··").replace("· ", "··")
}

// Returns where the draft's next character would be.
pub fn end_of(draft: Str) -> Position {
  lines = draft.split('\n').list()
  Position { line: lines.size, column: lines[lines.size - 1].char_count() + 1 }
}

// Returns a book's text with straight quotes, apart from the mark at index `kept`.
pub fn straightened(book: Str, kept: Int? = none) -> Text {
  var draft = ""
  for at, c in book.char_list() {
    draft.push_char(match c {
      _ if at == kept => c
      '“' | '”' => '"'
      '‘' | '’' => '\''
      else => c
    })
  }

  draft
}

// Returns a word as it is, in each kind of emphasis, and as a verbatim passage.
pub fn in_any_markup(word: Str) -> List<Text> {
  ["#", "*#*", "__#__", `{#}`].map(markup => markup.replace("#", word))
}
