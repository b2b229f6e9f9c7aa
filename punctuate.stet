// Turns a manuscript's plain quotes, hyphens and dots into book punctuation as it streams through.

// A panic would end the caller's process.
must only panic explicitly

import ./src/counts
import ./src/decoder { Decoder, NotUtf8 }
import ./src/elisions { BadElision, Elisions, are_well_formed }
import ./src/proofs/replay { is_in_step, replay }
import ./src/queries { Query }
import ./src/spec/changes { Settings, may_become }
import ./src/spec/code_terms { obeys_codes, uncoded }
import ./src/spec/finished { is_finished }
import ./src/spec/outline { outline }
import ./src/spec/query_terms { are_queries_right }
import ./src/spec/sentence_terms { is_closed_up }
import ./src/spec/utf8 {
  begins_utf8, decoded, decoding_undoes_encoding, encoded, rest_begins_utf8, rest_is_utf8,
}
import ./src/stream { Stream }
import ./src/style { Style }

// The next part of the result, and the queries in the order that they came to light.
pub data Output { text: Text, queries: List<Query> }

// The state of one manuscript on its way through.
pub unique type Filter { decoder: Decoder, stream: Stream }
  claim is_in_step(@stream)

// All the bytes that the filter has taken.
pub spec fn Filter.taken(self) -> [u8] { encoded(@stream.draft()) + @decoder.held() }

// All the bytes that it has returned.
pub spec fn Filter.returned(self) -> [u8] { encoded(@stream.book()) }

pub spec fn Filter.queries(self) -> [Query] { @stream.queries() }

pub spec fn Filter.settings(self) -> Settings { @stream.settings() }

// Begins a manuscript. `elisions` has the author's own entries for the built-in list. They're in
// UTF-8, with spaces or line breaks between them, as in "'ome 'Arry comin' -cause".
export fn Filter.new(style: Style, elisions: [u8] = "") -> Filter fails BadElision {
  claim succeeds == are_well_formed(elisions.word_list())
  claim if succeeds {
    result.taken().size == 0 and result.returned().size == 0 and result.queries().size == 0
  }

  claim if succeeds { result.settings() == Settings { style, elisions } }
  claim never panics
  claim terminates

  Filter { decoder: Decoder.new(), stream: Stream.new(style, Elisions.new(elisions)) }
}

// Takes the next bytes of the manuscript, which may be cut anywhere, and returns the paragraphs
// that they complete. If it fails, none of the chunk has been taken.
export fn Filter.push(edit self, chunk: [u8]) -> Output fails NotUtf8 {
  claim if begins_utf8((old self).taken() + chunk) { succeeds }
  claim if fails { identical(self, old self) }
  claim if succeeds { @taken() == (old self).taken() + chunk }
  claim if succeeds { @returned() == (old self).returned() + result.text }
  claim if succeeds { @queries() == (old self).queries() + result.queries }
  claim @settings() == (old self).settings()
  claim never panics except [counts.add]
  claim terminates

  proof rest_begins_utf8(@stream.draft(), @decoder.held() + chunk)
  text = @decoder.decode(chunk)
  out = @stream.push(text)
  Output { text: encode(out.text), queries: out.queries }
}

// The rules in NOTES.md that compare a whole manuscript's bytes with the result's.
pub spec fn keeps_rules(taken: [u8], returned: [u8], queries: [Query], settings: Settings) -> Bool {
  draft = decoded(taken)
  book = decoded(returned)
  is_utf8(taken)
    and is_utf8(returned)
    and outline(book) == outline(uncoded(draft))
    and may_become(uncoded(draft), book, settings)
    and obeys_codes(draft, book, settings.elisions)
    and is_finished(book)
    and is_closed_up(book)
    and (not (is_finished(draft) and is_closed_up(draft)) or returned == taken)
    and are_queries_right(queries, draft)
    and replay(settings, draft) is some(uncut)
    and returned == encoded(uncut.book)
    and queries == uncut.queries
}

// Ends the manuscript, and returns the rest of the result. It frees the filter, even if it fails.
export fn Filter.finish(take self) -> Output fails NotUtf8 {
  claim succeeds == is_utf8(@taken())
  claim if succeeds {
    keeps_rules(@taken(), @returned() + result.text, @queries() + result.queries, @settings())
  }

  claim never panics except [counts.add]
  claim terminates

  proof rest_is_utf8(@stream.draft(), @decoder.held())
  @decoder.finish()
  proof decoding_undoes_encoding(@stream.draft())
  spec earlier = @stream.book()
  out = @stream.finish()
  proof decoding_undoes_encoding(earlier + out.text)
  Output { text: encode(out.text), queries: out.queries }
}

fn encode(chars: [Char]) -> Text {
  claim result.bytes == encoded(chars)

  var text = ""
  for c in chars { text.push_char(c) }
  text
}
