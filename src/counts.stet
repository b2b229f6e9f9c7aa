// Counts the bytes, lines and columns of a manuscript, which can be longer than memory.

// This has the library's only panic, which takes a manuscript of 2^56 bytes.
pub fn add(count: Size, more: Size) -> Size {
  Size.of(count + more) else panic("the manuscript is too long to count")
}
