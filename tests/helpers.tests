import ../punctuate { Filter }
import ../src/style { Style }

// Returns the text that a whole draft becomes.
pub fn typeset(draft: Str, style: Style = Style {}, elisions: Str = "") -> Text {
  var filter = Filter.new(style, elisions)
  first = filter.push(draft)
  first.text + filter.finish().text
}
