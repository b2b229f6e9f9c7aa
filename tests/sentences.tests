// A gap between sentences is printed as one space. Here · is a space, and ~ is a no-break space.

import ../src/style { Style }
import ./helpers { listed, run }

// Returns what a draft becomes, and then any queries in brackets.
fn printed(draft: Str, style: Style = Style {}) -> Text {
  out = run([draft.replace("·", " ").replace("~", "\u{a0}").into_bytes()], style)
  book = out.text.replace(" ", "·").replace("\u{a0}", "~")
  if out.queries.is_empty() { book } else { "{book} [{listed(out.queries)}]" }
}

fn closed(draft: Str) -> Text { printed(draft) }

fn spaced(draft: Str) -> Text {
  printed(draft, Style { dashes: :spaced_en, ellipses: :spaced_dots })
}

expect closed("It·rained.··We·stayed·in!···Why?··Note:··Mr.··Lee·knew.")
  == "It·rained.·We·stayed·in!·Why?·Note:·Mr.·Lee·knew."

expect closed(`"Go."··He·went.··(He·did.)··*Never!*··So.`)
  == "“Go.”·He·went.·(He·did.)·*Never!*·So."

test closed {
  `'Go.\>'··He·went.`               => "“Go.”·He·went."
  "“Go.”··He·went."                 => "“Go.”·He·went."
  "Wait...··Then·go."               => "Wait…·Then·go."
  "Wait…··Then·go."                 => "Wait…·Then·go."
  "Stop.··--··Go."                  => "Stop.—Go."
  `It·rained.··"Come·in.`           => "It·rained.·“Come·in. [unclosed_speech 1:13]"
  "Go.··Now.··\n··Here,··then··go." => "Go.·Now.··\n··Here,··then··go."
  `[_"'Go?'"_]··So`                 => "[_“‘Go?’”_]·So"
  `12·in.\#"··So`                   => "12·in.\u{2033}·So"
  `“Go.\”··So`                      => `“Go.\”··So`
  `Go.··{a.··b}··c.··d`             => `Go.·{a.··b}··c.·d`
  "Mr.··----··left.··-5"            => "Mr.·——··left.·-5"
  "It·ended.··.·.·.··Then"          => "It·ended.·…·Then"
  "Wait...··.··So.··.45"            => "Wait…·.·So.·.45"
  "Go.··So.\n-·a.··'Dogs'"          => "Go.·So.\n-·a.·“Dogs” [doubtful_quote 2:12, split_pause 2:1]"
}

test spaced {
  "Stop.··--··Go."         => "Stop.·–·Go."
  "Wait...··Then·go."      => "Wait~.~.~.·Then·go."
  "Wait~.~.~.··Then·go."   => "Wait~.~.~.·Then·go."
  "It·ended.··.·.·.··Then" => "It·ended.·.~.~.·Then"
}

expect printed("Stop.··--··Go.", Style { dashes: :spaced_en }) == "Stop.·–·Go."

test "other spaces stay as they are" {
  draft = each(
    "*··*··*",
    "Go.··\tNow.",
    "Go.~··Now.",
    "Go.··~Now.",
    "Go.··\u{feff}Now.",
    "Go.··",
    "Go.··\r\nNow.",
    "Go.\n··Now.",
    "Go;··(now)··“so”··on",
    "Go.·)··Now.",
    "Go.—··Now.",
    "12·in.\u{2033}··So.′··So",
    `{Go.}··Now.}··So`,
  )
  expect closed(draft) == draft and spaced(draft) == draft
}

test "a gap stays only if closing it would print dots that a second run takes for an ellipsis" {
  (draft, with_one_character, with_spaced_dots) = each(
    ("so.··.", "so.·.", "so.·."),
    ("so.··.·.", "so.··.·.", "so.··.·."),
    ("so.·.···.", "so.·.···.", "so.·.···."),
    ("so.··.··.··On", "so.·.··.·On", "so.·.··.·On"),
    ("so.·.··...", "so.·.·…", "so.·.··.~.~."),
    ("so.·.··....", "so.·.··.…", "so.·.··.~.~.~."),
    ("so.··.·...", "so.·.·…", "so.··.·.~.~."),
    ("so...··.·.", "so…·.·.", "so~.~.~.··.·."),
  )
  expect closed(draft) == with_one_character and spaced(draft) == with_spaced_dots
  for book in [with_one_character, with_spaced_dots] {
    expect closed(book) == book and spaced(book) == book
  }
}
