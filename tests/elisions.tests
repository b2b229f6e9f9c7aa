import ../punctuate { Filter }
import ../src/elisions { BadElision }
import ../src/style { Style }
import ./helpers { typeset }

fn american(draft: Str) -> Text { typeset(draft) }

test american {
  `'Tis the season.`                => "’Tis the season."
  `"'TWAS brillig, 'tisn't now."`   => "“’TWAS brillig, ’tisn’t now.”"
  `''Tis so,' he said.`             => "“’Tis so,” he said."
  `'Get 'em,' he said--'twas late.` => "“Get ’em,” he said—’twas late."
  `rock 'n' roll`                   => "rock ’n’ roll"
  `'Tissue,' he said. 'Empty.'`     => "“Tissue,” he said. “Empty.”"
  `{'tis}`                          => `{'tis}`
}

test "the author's own elisions are added to the list" {
  own = each("'Arry", "’arry", "ARRY")
  expect typeset(`"'Tis 'Arry, 'Élas."`, elisions: "{own}\r\nélas") == "“’Tis ’Arry, ’Élas.”"
}

test "an elision has to be one word" {
  bad = each("'", "one,two", "'tain't")
  expect Filter.new(Style {}, "ome {bad}") fails BadElision { index: 1 }
  expect Filter.new(Style {}, [0xe9]) fails BadElision { index: 0 }
}
