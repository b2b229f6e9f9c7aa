import ../punctuate { Filter }
import ../src/decoder { NotUtf8 }
import ../src/style { Style }
import ./helpers { convert, listed, run }

test "a paragraph comes out once its blank line has arrived" {
  var filter = Filter.new(Style {})
  expect filter.push("One\ntwo\n").text == ""
  expect filter.push(" \t\r\nThree").text == "One\ntwo\n \t\r\n"
  expect filter.finish().text == "Three"
}

test "each line can be a paragraph" {
  var filter = Filter.new(Style { paragraphs: :every_line })
  expect filter.push("One\r\ntwo").text == "One\r\n"
}

test "a blank line in a verbatim passage doesn't end the paragraph" {
  var filter = Filter.new(Style {})
  expect filter.push("a \{b \{c}\n\nd").text == ""
  expect filter.push("} e}\n\nf").text == "a \{b \{c}\n\nd} e}\n\n"
}

test "an empty manuscript gives nothing" { expect Filter.new(Style {}).finish().text == "" }

test "a chunk may end inside a character" {
  bytes = "é€𝄞".bytes
  cut = each(0..10)
  var filter = Filter.new(Style {})
  _ = filter.push(bytes[..cut])
  _ = filter.push(bytes[cut..])
  expect filter.finish().text == "é€𝄞"
}

test "a chunk that isn't UTF-8 is refused whole" {
  var filter = Filter.new(Style {})
  _ = filter.push("caf")
  expect filter.push(['e', 0xe9, ' ']) fails NotUtf8 { offset: 4 }
  _ = filter.push("é")
  expect filter.finish().text == "café"
}

test "a manuscript can't end inside a character" {
  var filter = Filter.new(Style {})
  _ = filter.push(['a', 0xc3])
  expect filter.finish() fails NotUtf8 { offset: 1 }
}

test "the first bad byte is reported wherever the cuts are" {
  // These are a spare continuation byte, two overlong forms, a surrogate, a code point that's too
  // high, and a character that's cut short.
  bad: List<u8> = each(
    [0x80],
    [0xc0, 0xa7],
    [0xe0, 0x80, 0xa7],
    [0xed, 0xa0, 0x80],
    [0xf4, 0x90, 0x80, 0x80],
    [0xf0, 0x9d, 0x84],
  )
  bytes = concat(["€", bad, each("", "a", "é")])
  for second in 0..=bytes.size {
    for first in 0..=second {
      chunks = [copy bytes[..first], copy bytes[first..second], copy bytes[second..]]
      expect run(chunks) fails NotUtf8 { offset: 3 }
    }
  }
}

test "nothing invisible changes what a blank line, a scene break or a bullet is" {
  for code in 0..0x10000 {
    c = Char.of(u32(code)) else continue
    if c == '\n' or not (c.is_space() or c == '\u{feff}') { continue }

    draft = "{c}---{c}\n{c}- a\n\n“One.\n{c}\n{c}\n“Two.”"
    out = convert(draft)
    expect out.text == draft
    expect listed(out.queries) == "split_pause 2:2"
  }
}
