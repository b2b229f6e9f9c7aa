// Rules about whole runs, which make the same calls as a C program does.

import ./punctuate { Filter, keeps_rules }
import ./src/decoder { NotUtf8 }
import ./src/queries { Query }
import ./src/spec/changes { Settings }
import ./src/spec/utf8 { Sequel, prefix_begins_utf8 }
import ./src/style { Style }

// The chunks may be any bytes, of any sizes.
pub data Run { chunks: List<List<u8>>, style: Style, elisions: List<u8> }

// The draft is the chunks that weren't refused.
pub data Outcome { draft: List<u8> = [], book: List<u8> = [], queries: List<Query> = [] }

spec fn joined(chunks: [List<u8>]) -> [u8] { chunks.flat_map(chunk => chunk) }

// Pushes each chunk, carries on if it's refused, and then finishes.
pub fn Run.outcome(self) -> Outcome {
  spec settings = Settings { style: @style, elisions: @elisions }

  claim if succeeds {
    keeps_rules(result.draft, result.book, result.queries, settings)
  }

  // A manuscript in UTF-8 is taken whole, however it's cut.
  claim if is_utf8(joined(@chunks)) { never fails NotUtf8 }
  claim if is_utf8(joined(@chunks)) and succeeds { result.draft == joined(@chunks) }

  var filter = Filter.new(@style, @elisions), outcome = Outcome {}
  for at, chunk in @chunks {
    invariant filter.taken() == outcome.draft and filter.returned() == outcome.book
    invariant filter.queries() == outcome.queries and filter.settings() == settings
    invariant if is_utf8(joined(@chunks)) { outcome.draft == joined(@chunks[..at]) }

    prove joined(@chunks) == joined(@chunks[..at]) + chunk + joined(@chunks[at + 1..])
    proof prefix_begins_utf8(outcome.draft + chunk, Sequel { bytes: joined(@chunks[at + 1..]) })
    part = filter.push(chunk) catch _ { continue }
    outcome.draft.extend(chunk)
    outcome.book.extend(part.text)
    outcome.queries.extend(part.queries)
  }

  last = filter.finish()
  outcome.book.extend(last.text)
  outcome.queries.extend(last.queries)
  outcome
}

// The second run may have other chunks, another style and other elisions.
pub proof fn second_run_changes_nothing(first: Run, second: Run) {
  claim if first.outcome() returns once {
    if second.outcome() returns twice {
      if twice.draft == once.book { twice.book == once.book }
    }
  }
}

// The chunks may be empty or uneven, may end inside a character, and may have refused ones among
// them.
pub proof fn cuts_make_no_difference(first: Run, second: Run) {
  require first.style == second.style, first.elisions == second.elisions

  claim if first.outcome() returns one {
    if second.outcome() returns other {
      if one.draft == other.draft { one.book == other.book and one.queries == other.queries }
    }
  }
}
