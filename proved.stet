// Rules about whole runs, on the characters of a manuscript that's pushed in any chunks.

import ./src/elisions { Elisions }
import ./src/finished { is_finished }
import ./src/outline { outline }
import ./src/queries { Query }
import ./src/stream { Stream }
import ./src/style { Style }

pub data Run { chunks: List<List<Char>>, style: Style, elisions: Elisions }

spec fn Run.draft(self) -> [Char] { @chunks.flat_map(chunk => chunk) }

// Makes the calls that a Filter makes, without its decoding and encoding of UTF-8.
pub fn Run.book(self) -> List<Char> {
  // Words, paragraph breaks and verbatim passages never change.
  claim outline(result) == outline(@draft())

  claim is_finished(result)
  claim if is_finished(@draft()) { result == @draft() }

  var stream = Stream.new(@style, @elisions), book = List<Char>(), queries = List<Query>()
  for at, chunk in @chunks {
    invariant stream.draft() == @chunks[..at].flat_map(each_chunk => each_chunk)
      and stream.book() == book

    book.append(stream.push(chunk, edit queries))
  }

  book + stream.finish(edit queries)
}

// The second run may have other chunks, another style and other elisions.
pub proof fn second_run_changes_nothing(first: Run, second: Run) {
  claim if first.book() returns book {
    if second.book() returns again {
      if second.draft() == book { again == book }
    }
  }
}
