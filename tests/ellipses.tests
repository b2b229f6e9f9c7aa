import ../src/style { Style }
import ./helpers { shown, typeset }

fn one_character(draft: Str) -> Text { typeset(draft) }

fn spaced(draft: Str) -> Text { shown(typeset(draft, Style { ellipses: :spaced_dots })) }

test one_character {
  "wait...what"         => "wait…what"
  "wait . . . what"     => "wait … what"
  "gone.... Then"       => "gone.… Then"
  "gone. . . . Then"    => "gone.… Then"
  "and......"           => "and…"
  "Wait... ...what?"    => "Wait… …what?"
  "It ended. ...or not" => "It ended. …or not"
  "a... .45"            => "a… .45"
  "so...--"             => "so…—"
  "files... .bashrc"    => "files… .bashrc"
  "so... .NET"          => "so… .NET"
  "gone. . . .Then"     => "gone.…Then"
}

test spaced {
  "wait...what"    => "wait~.~.~. what"
  "wait ... what"  => "wait .~.~. what"
  "gone.... Then"  => "gone.~.~.~. Then"
  "(...so...)"     => "(.~.~. so~.~.~.)"
  "Well...'tis so" => "Well~.~.~. ’tis so"
  `goin'..."Go"`   => "goin’~.~.~. “Go”"
}

test "other dots are left alone" {
  draft = each("The end.", "J. R. R. T.", "3.14", "so..", ". .\n.", `{wait... . . .}`)
  expect one_character(draft) == draft and spaced(draft) == shown(draft)
  expect one_character("a...b {draft} c--d") == "a…b {draft} c—d"
}

test "spaced dots stand apart from a word, whatever is around the word" {
  before = each("so", "goin'", "*so*", `{so}`, `"so"`, "'so'", "(so)", "so?", "so,", "6'")
  after = each("on", "'tis", "_on_", `{on}`, `"On"`, "'On'", "(on)")
  expect spaced("{before}...{after}") == "{spaced(before)}~.~.~. {spaced(after)}"
}

test "spaced dots stay against the quote, bracket or dash that they're inside" {
  (before, after) = each(("“", "”"), ("‘", "’"), ("(", ")"), ("[", "]"), ("*", "*"), ("—", "—"))
  expect spaced("{before}...{after}") == "{before}.~.~.{after}"
}
