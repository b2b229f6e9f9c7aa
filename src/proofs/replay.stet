// Runs the real code on a draft one character at a time. Only proofs use this. It's given no
// chunks, so a filter that always agrees with it can't depend on them.
//
// The code is called through functions with optional results, which a proof takes to be none if
// the call doesn't return.

import ../elisions { Elisions }
import ../queries { Batch, Query }
import ../spec/changes { Settings }
import ../stream { Stream }
import ../style { Style }

pub spec data Replay { book: List<Char>, queries: List<Query> }

pub spec fn replay(settings: Settings, draft: [Char]) -> Replay? {
  stream = try fed(settings, draft)
  last = try ended(stream)
  Replay { book: stream.book() + last.text, queries: stream.queries() + last.queries }
}

pub spec fn fed(settings: Settings, draft: [Char]) -> Stream? {
  if settings.elisions.size > Size.max_items() { return none }
  last = draft.last() else return started(settings.style, settings.elisions)
  stepped(try fed(settings, draft[..draft.size - 1]), last)
}

// The stream is just as it would be if its draft had come one character at a time.
pub spec fn is_in_step(stream: Stream) -> Bool {
  fed(stream.settings(), stream.draft()) is some(replayed) and identical(replayed, stream)
}

fn started(style: Style, elisions: [u8]) -> Stream? {
  Stream.new(style, Elisions.new(elisions) catch _ { return none })
}

fn stepped(stream: Stream, c: Char) -> Stream? {
  var next = copy stream
  _ = next.step(c)
  next
}

fn ended(stream: Stream) -> Batch? { (copy stream).finish() }
