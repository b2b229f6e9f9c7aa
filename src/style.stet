// The choices that a publisher or an author makes. The first case of each is its default, so that a
// C caller's zeroed struct is a sensible style.

pub type QuoteStyle =
  | double_first  // “She said ‘no’ twice.”
  | single_first  // ‘She said “no” twice.’
  | as_typed      // Each speech keeps the kind of mark that the author gave it.

pub type DashStyle =
  | closed_em  // this—that
  | spaced_en  // this – that
  | spaced_em  // this — that

pub type EllipsisStyle =
  | one_character  // this…that
  | spaced_dots    // this . . . that, held together by no-break spaces

// How the draft separates its paragraphs.
pub type Paragraphs =
  | blank_line  // Lines are wrapped, and a blank line ends a paragraph.
  | every_line  // Each line is a paragraph.

// A house style, and how the draft is laid out.
pub data Style {
  quotes: QuoteStyle = :double_first,
  dashes: DashStyle = :closed_em,
  ellipses: EllipsisStyle = :one_character,
  paragraphs: Paragraphs = :blank_line,
}
