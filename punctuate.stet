// Turns a manuscript's plain quotes, hyphens and dots into book punctuation as it streams through.

// A panic would end the caller's process.
must only panic explicitly

import ./src/counts
import ./src/decoder { Decoder, NotUtf8 }
import ./src/elisions { BadElision, Elisions }
import ./src/queries { Query }
import ./src/stream { Stream }
import ./src/style { Style }

// The next part of the result, and the queries in the order that they came to light.
pub data Output { text: Text, queries: List<Query> }

// The state of one manuscript on its way through.
pub unique type Filter { decoder: Decoder, stream: Stream }

// Begins a manuscript. `elisions` adds the author's own words to the built-in list. They're in
// UTF-8, with spaces or line breaks between them, as in "'ome 'Arry".
export fn Filter.new(style: Style, elisions: [u8] = "") -> Filter fails BadElision {
  claim never panics
  claim terminates

  Filter { decoder: Decoder.new(), stream: Stream.new(style, Elisions.new(elisions)) }
}

// Takes the next bytes of the manuscript, which may be cut anywhere, and returns the paragraphs
// that they complete. If it fails, none of the chunk has been taken.
export fn Filter.push(edit self, chunk: [u8]) -> Output fails NotUtf8 {
  claim if fails { identical(self, old self) }
  claim never panics except [counts.add]
  claim terminates

  text = @decoder.decode(chunk)
  var queries = List<Query>()
  out = @stream.push(text, edit queries)
  Output { text: encode(out), queries }
}

// Ends the manuscript, and returns the rest of the result. It frees the filter, even if it fails.
export fn Filter.finish(take self) -> Output fails NotUtf8 {
  claim never panics except [counts.add]
  claim terminates

  @decoder.finish()
  var queries = List<Query>()
  out = @stream.finish(edit queries)
  Output { text: encode(out), queries }
}

fn encode(chars: [Char]) -> Text {
  var text = ""
  for c in chars { text.push_char(c) }
  text
}
