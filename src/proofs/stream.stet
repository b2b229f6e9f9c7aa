// Carries the rules about queries from one paragraph to the next.

part of stream

spec fn is_right_so_far(asked: [Query], dialogue: Dialogue, draft: [Char]) -> Bool {
  (every query in asked + dialogue.pending() { points_at_mark(query, draft, Place {}) })
    and if open_speech_line(draft, Place {}) is some(line) {
      tells_of(asked, line) or dialogue.has_double_on(line)
    } else {
      true
    }
}

proof fn stays_right(
  asked: [Query],
  before: Dialogue,
  draft: [Char],
  text: [Char],
  queries: [Query],
  after: Dialogue,
) {
  require ends_at_break(draft), is_right_so_far(asked, before, draft)
  require asks_rightly(before, text, Place {}.after(draft), queries, after)

  claim is_right_so_far(asked + queries, after, draft + text)

  open_speeches_join(draft, text)
  prove every query in asked + queries + after.pending() {
    points_at_mark(query, draft + text, Place {})
  } by {
    pointing_joins(query, draft, text)
  }
}
