# punctuate

A library for C programs that turns a manuscript's straight quotes, hyphens and dots into book punctuation as the text streams through, and prints one space between sentences. It follows nested speech across paragraphs, tells closing quotes from possessives and dropped letters, and queries speech that never ends, doubtful closing quotes and apostrophes, and pauses that a wrap has split. The author can settle a mark with a code, or a word with a list.

## Try it
hosts/c/export.c is a small export tool that calls the library.

```sh
stet build --lib c punctuate.stet -o dist/c
cc -O2 -iquote dist/c hosts/c/export.c dist/c/libpunctuate.a -o dist/export
dist/export --quotes=single-first --dashes=spaced-en <<'END'
"'Tis the boys' dog--she said 'run'...

"So I typed {rm --force "x"}."

"And then?
END
```
```text
‘’Tis the boys’ dog – she said “run”…

‘So I typed {rm --force "x"}.’

‘And then?
5:1: This speech never closes. Where does it end?
```
Queries go to standard error. The tool exits with 0, with 1 if it had queries, or with 2 if it failed. To ship the library, write `release` in place of `build`.

## Calling it from C
```c
#include <stdio.h>
#include <string.h>
#include "punctuate.h"

static punctuate_Bytes bytes(const char *text) {
  return (punctuate_Bytes){(const uint8_t *)text, strlen(text)};
}

static bool print(punctuate_OutputOrNotUtf8 result) {
  if (result.kind != punctuate_OutputOrNotUtf8_ok) return false;
  if (result.ok.text.size > 0) fwrite(result.ok.text.data, 1, result.ok.text.size, stdout);
  for (size_t i = 0; i < result.ok.queries.size; i++) {
    fprintf(stderr, "query on line %d\n", (int)result.ok.queries.data[i].at.line);
  }
  punctuate_drop_Output(&result.ok);
  return true;
}

int main(void) {
  punctuate_Style style = {.dashes = punctuate_DashStyle_spaced_en};
  punctuate_FilterOrBadElision made = punctuate_Filter_new(&style, bytes("'ome 'Arry"));
  if (made.kind != punctuate_FilterOrBadElision_ok) return 1;

  if (!print(punctuate_Filter_push(&made.ok, bytes("\"Come 'ome, 'Arry--now.\"\n")))) {
    punctuate_drop_Filter(&made.ok);
    return 1;
  }
  return print(punctuate_Filter_finish((punctuate_FilterTaken){&made.ok})) ? 0 : 1;
}
```
This prints `“Come ’ome, ’Arry – now.”`

- `Filter_new` takes the style and the author's list, which is described below.
- `Filter_push` takes UTF-8 that's cut anywhere, and returns the paragraphs that are complete. It holds back only the current paragraph. A chunk that isn't UTF-8 is refused whole.
- `Filter_finish` returns the rest, and frees the filter.
- A query has a concern, a line and a column in the draft. `Query_message` words it for the author.
- Use a filter from one thread at a time. Running out of memory aborts the process, unless you call through `punctuate_TRY`.

| Style field | Choices, with the default (zero) first |
|-|-|
| `quotes` | `double_first` “a ‘b’”, `single_first` ‘a “b”’, `as_typed` |
| `dashes` | `closed_em` a—b, `spaced_en` a – b, `spaced_em` a — b |
| `ellipses` | `one_character` …, `spaced_dots` . . . with no-break spaces |
| `paragraphs` | `blank_line` between them, or `every_line` is one |

Text in `{braces}` is verbatim. NOTES.md says what counts as a dash, an ellipsis or a quote.

## Spaces between sentences
Two or more spaces after a sentence are printed as one, in every style and with no query. So `"Go."  He went.` gives `“Go.” He went.` A sentence ends with `.`, `?`, `!`, `:` or an ellipsis, and then any quote marks, `)`, `]`, `*` or `_`. A dash ends one too if at least one of those follows it, as in `"I was--"  He stopped.` Indents, spaces at a line's end or after anything else, and runs with a tab or another kind of space stay as they are. A query's column counts every space that you typed.

Dots with wide spaces aren't an ellipsis. Where three or more dots have only spaces between them, and none is part of an ellipsis, those spaces stay as typed. So `So.  .  .  .  Then` gives `So.  .  .  . Then`. That has some limits:
- Such a row gets no query, and a wrap can break it. Type `...` or `. . .` for an ellipsis.
- Two dots aren't a row, so `so.  .` gives `so. .`
- An ellipsis's own dots don't count, so the gaps beside one are closed, and the spaces can still be uneven there. But a gap stays where closing it would print `. . .`, since a second run would turn that into an ellipsis. With spaced dots, `so.  .  ...` keeps just its second gap.

## Settling a mark
A code goes directly before a straight quote, outside any verbatim passage, and settles just that mark.

| Code | The mark | Draft | Result |
|-|-|-|-|
| `\<'` `\<"` | opens a quotation | `The \<'ad campaigns\>' ran.` | The “ad campaigns” ran. |
| `\>'` `\>"` | closes one of its typed kind | `'Hard Times\>' sold well.` | “Hard Times” sold well. |
| `\'` | is an apostrophe | `"\'Arry's here."` | “’Arry’s here.” |
| `\#'` `\#"` | is a prime or a double prime | `"It was 12\#" or so."` | “It was 12″ or so.” |

Any other backslash is plain text, even in `\"`. A listed elision such as 'tis gets its apostrophe whatever its code says.

The result has no codes. A second run changes no text, but it may ask again about a mark that a code settled, so keep the codes in the draft and read the queries from that.

## Settling a word
The author's list is the second argument of `Filter_new`, or `--elisions` in the export tool. Its entries have spaces or line breaks between them, and match whole words in any case.

| Entry | What it does |
|-|-|
| `'ome` or `ome` | Adds an elision, so a straight single mark before the word is always an apostrophe, even with `*` or `_` between them |
| `comin'`, `Joneses'`, `Bros.'` | A straight single mark after that spelling is an apostrophe, unless it has a code |
| `'avin'` | Counts as both `'avin` and `avin'` |
| `-cause` or `-'cause` | Takes a built-in elision (src/elisions.stet) off the list, unless another entry adds it |

Any other entry is refused, and so is taking off a word that isn't built in. The refusal has the first bad entry's position.

## Queries
| Concern | In C | What it points at | How to answer it |
|-|-|-|-|
| `unclosed_speech` | 0 | The first opening mark of a speech that never ends | Supply the lost quote. If it's there and was missed, code it with `\>`, or with `\<` where it reopens the speech. If the queried mark is an apostrophe, type `\'` |
| `unopened_speech` | 1 | A closing quote with no opening one | Supply the opening quote, or code it with `\<` if it was missed. If the queried mark isn't a quote, type `\'`, `\#'` or `\#"` |
| `unclosed_verbatim` | 2 | A brace that never closes | Type the `}`, or delete the `{` |
| `doubtful_quote` | 3 | A single mark that was taken to close a quotation, but may be an apostrophe, as in `'We went to the Joneses' for tea.` Or a single or double one that looks like a plain measure, as in `"He was 5'10" tall. "Sit down."` Some right guesses get one too, such as `'friends'` | Type `\>'` or `\>"` if it's a quote. If it's an apostrophe, type `\'` or list the word, as in `Joneses'`. If it's a measure, type `\#'` or `\#"`, and supply the lost quote. A curly mark has to be retyped straight |
| `split_pause` | 4 | The rest of a `. . .`, or a dash typed as ` - `, that a wrap has left at a line's start. It stays as typed | Type `...` or `--`, which a wrap can't break. If it isn't a pause, put it in braces |
| `overruled_code` | 5 | A mark that begins a listed elision, but is coded as something else, as in `\<'Cause and effect` | Take the word off the list, with `-cause` or by deleting your own entry. If it is an elision, delete the code |
| `doubtful_apostrophe` | 6 | A straight mark inside single quotes that was taken for an apostrophe, but may be a quote. It begins a word after a dash or punctuation, as in `'Come in, he said, 'and sit down.'` Or it ends a word before one of those or the paragraph's end, in a speech that stays open, as in `'Hello, Kevin', she said.` Dialect gets one too, such as `'Well, 'spect so.'` | If it's an apostrophe, type `\'` or list the word, as in `'spect` or `goin'`. If it closes the speech, type `\>'`. If it opens one, type `\<'`, and then supply the closing quote before it, or code that with `\>` if it was missed |

## What can be wrong without a query
LIMITS.md lists the guesses that are known to go wrong, with a cure for most.

## What's proved
These are proved of the bytes that go in and out of `Filter_new`, `Filter_push` and `Filter_finish`, for any manuscript, style, elisions and chunks. Start at proved.stet, and at `keeps_rules` in punctuate.stet.
- **Words and paragraph breaks never change, and verbatim passages are untouched.** Codes are left out, and no other backslash is (`uncoded` in src/spec/code_terms.stet). Words are never joined or split, and blank lines stay as they are (src/spec/outline.stet).
- **Apart from the codes, only straight quotes, typed dashes, typed ellipses and gaps between sentences change** (src/spec/changes.stet). So a lone full stop, the point in `3.14`, the hyphen in `well-known` and a mark that's already curly all stay.
  - A straight quote becomes one curly mark or prime.
  - Two or three hyphens may become the house style's dash, and the spaces around them may change. So may one hyphen that has a space before it, and a space, a tab, a line break, a quote or an apostrophe after it. Four or more may become `——`.
  - A row of three or more dots becomes the style's ellipsis.
  - A gap after a sentence may become one space (`is_sentence_gap` in src/spec/sentence_terms.stet). For this claim, a hyphen after a space or another hyphen counts as a dash.
- **The result has no gap after a sentence,** outside a verbatim passage, unless closing it would make `. . .`, or it's among three dots that aren't in an ellipsis (`is_closed_up` and `only_dots_keep_a_gap` in src/spec/sentence_terms.stet).
- **A listed elision always gets an apostrophe,** if its mark is straight, is outside any verbatim passage, and has nothing but `*` and `_` between it and the word. It holds for the author's own words and the built-in ones that aren't taken off, in capitals or not, and with any code (`is_elision` in src/elisions.stet).
- **A coded mark is printed as its code says,** unless it begins a listed elision (`obeys_codes` in src/spec/code_terms.stet). It's an opening quote, a closing quote, an apostrophe, a prime or a double prime. Whether a quote is single or double is only tested.
- **A second run changes nothing in the text,** even in another style.
- **The cuts make no difference to the text or the queries.** Chunks may be empty or uneven, or end inside a character. A manuscript in UTF-8 is never refused, and a chunk that is refused leaves the filter as it was.
- **Each query points at the kind of mark that it asks about** (src/spec/query_terms.stet): a quote mark, a dot or a hyphen that begins its line, or the brace of a verbatim passage that never closes. It never points inside a verbatim passage. Its line and column are those of the draft, with the codes counted.
- **A coded mark never gets a doubtful quote or a doubtful apostrophe query.** The first points at a double mark only after a number, and the second only at a straight single one.
- **A verbatim passage that never closes is queried.**
- **Speech that never ends is queried if it opens with the manuscript's last double quote.** That has to be a `“`, or a `"` between a space or a line's start and a letter from A to Z. For any other speech, including all speech in single quotes, see below.
- **Every call returns, and none panics,** unless memory runs out or a manuscript is too long to count, which takes 2^56 bytes. A list is refused if an entry has none of the forms above or takes off a word that isn't built in, and not otherwise.

It isn't proved that every lost closing quote is noticed, and some aren't. The filter first guesses what each mark is and where each speech closes, and those guesses are only tested. Given the guesses, these are proved of one paragraph at a time (`Dialogue.pair` in src/dialogue.stet):
- A mark that can only open begins a speech, and only a later mark of the same kind, single or double, can close it.
- A speech is queried as unclosed if it's taken to break off inside its paragraph, or if it's left open and the next paragraph doesn't reopen it, and not otherwise. The query gives the place where it first opened, and the line where it last did.
- A closing mark is queried as doubtful if it's taken to follow a word like boys or goin, or to look like a plain measure, and either mark of its pair is straight, and not otherwise.
- A mark that opens and closes nothing is queried as a doubtful apostrophe if the innermost speech around it is single, and it's taken to stand where a speech could resume, or where one could end that's still open at the paragraph's end, and not otherwise.

The proofs take Stet's own UTF-8 functions and Unicode tables as given.

## What's only tested
- Which uncoded marks open, close or are apostrophes, and so which way they face, and whether any quote is single or double. That includes not taking an unlisted word for an elision. Possessives, dropped letters and measures are tried in each kind of speech (tests/look_alikes.tests).
- That a closing quote with no opening one is queried.
- Which mark a coded quote pairs with, and which queries a code brings or answers, including the one for an overruled code (tests/codes.tests). The generated novels below have codes too.
- That an entry such as `comin'` does what `\'` would, and that a word that's taken off is judged like any other (tests/entries.tests).
- Where paragraphs are split, that a speech runs on past a blank or wholly verbatim one, and that a whole manuscript gets just one query for each speech that never ends, and none for one that does. Besides examples, generated novels with lost quote marks are compared with a model, down to each query's line and column.
- Which words and measures make a closing quote doubtful, and that it gets just one query (tests/doubtful_quotes.tests).
- Which words and places make an apostrophe doubtful, that a listed word's isn't, and that it gets just one query (tests/doubtful_apostrophes.tests).
- Which dots and hyphens are queried as split pauses. Generated paragraphs, wrapped at any space, are compared with a model (tests/split_pauses.tests).
- That a speech keeps its kind of quote after a curly mark.
- The spaces around a dash or an ellipsis, and that a long run of hyphens or dots is taken as one.
- That a gap is closed where only the draft shows a sentence's end, as when `\#` makes its last quote a prime, that the spaces among three dots do stay, and that closing a gap changes no query (tests/sentences.tests).
- That an indented bullet and a line of only hyphens are left alone.
- Which words are built in, apart from 'tis, and the byte or the entry that a refusal names.
- That its time grows in step with the draft. It converts over 20 MB a second.
- The generated C interface and the C caller, by test/hosts.sh. The proofs don't cover a bad pointer, or a style field that's out of range.
