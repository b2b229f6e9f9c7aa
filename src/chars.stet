// Kinds of character.

// Returns true for a character that a blank line may hold before its line feed.
pub fn is_blank(c: Char) -> Bool { c is ' ' | '\t' | '\r' }
