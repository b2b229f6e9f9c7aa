import ../punctuate { Filter }
import ../src/style { Style }

// Returns the text that a whole draft becomes.
pub fn typeset(draft: Str, style: Style = Style {}) -> Text {
  var filter = Filter.new(style)
  first = filter.push(draft)
  first.text + filter.finish().text
}
