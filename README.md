# punctuate

A library for C programs that turns a manuscript's straight quotes, hyphens and dots into book punctuation as the text streams through. It follows nested speech across paragraphs, tells closing quotes from possessives and dropped letters, and queries speech that never ends.

## Try it
hosts/c/export.c is a small export tool that calls the library.

```sh
stet build --lib c punctuate.stet -o dist/c
cc -O2 -iquote dist/c hosts/c/export.c dist/c/libpunctuate.a -o dist/export
dist/export --quotes=single-first --dashes=spaced-en <<'END'
"'Tis the boys' dog--she said 'run'...

"So I typed {rm --force "x"}."

"And then?
END
```
```text
‘’Tis the boys’ dog – she said “run”…

‘So I typed {rm --force "x"}.’

‘And then?
5:1: This speech never closes. Where does it end?
```
Queries go to standard error. The tool exits with 0, with 1 if it had queries, or with 2 if it failed. To ship the library, write `release` in place of `build`.

## Calling it from C
```c
#include <stdio.h>
#include <string.h>
#include "punctuate.h"

static punctuate_Bytes bytes(const char *text) {
  return (punctuate_Bytes){(const uint8_t *)text, strlen(text)};
}

static bool print(punctuate_OutputOrNotUtf8 result) {
  if (result.kind != punctuate_OutputOrNotUtf8_ok) return false;
  if (result.ok.text.size > 0) fwrite(result.ok.text.data, 1, result.ok.text.size, stdout);
  for (size_t i = 0; i < result.ok.queries.size; i++) {
    fprintf(stderr, "query on line %d\n", (int)result.ok.queries.data[i].at.line);
  }
  punctuate_drop_Output(&result.ok);
  return true;
}

int main(void) {
  punctuate_Style style = {.dashes = punctuate_DashStyle_spaced_en};
  punctuate_FilterOrBadElision made = punctuate_Filter_new(&style, bytes("'ome 'Arry"));
  if (made.kind != punctuate_FilterOrBadElision_ok) return 1;

  if (!print(punctuate_Filter_push(&made.ok, bytes("\"Come 'ome, 'Arry--now.\"\n")))) {
    punctuate_drop_Filter(&made.ok);
    return 1;
  }
  return print(punctuate_Filter_finish((punctuate_FilterTaken){&made.ok})) ? 0 : 1;
}
```
This prints `“Come ’ome, ’Arry – now.”`

- `Filter_new` takes the style and the author's own elisions, which are added to the list in src/elisions.stet.
- `Filter_push` takes UTF-8 that's cut anywhere, and returns the paragraphs that are complete. It holds back only the current paragraph. A chunk that isn't UTF-8 is refused whole.
- `Filter_finish` returns the rest, and frees the filter.
- A query has a concern, a line and a column in the draft. `Query_message` words it for the author.
- Use a filter from one thread at a time. Running out of memory aborts the process, unless you call through `punctuate_TRY`.

| Style field | Choices, with the default (zero) first |
|-|-|
| `quotes` | `double_first` “a ‘b’”, `single_first` ‘a “b”’, `as_typed` |
| `dashes` | `closed_em` a—b, `spaced_en` a – b, `spaced_em` a — b |
| `ellipses` | `one_character` …, `spaced_dots` . . . with no-break spaces |
| `paragraphs` | `blank_line` between them, or `every_line` is one |

Text in `{braces}` is verbatim. NOTES.md says what counts as a dash, an ellipsis or a quote.

## What's proved
These hold for the characters of any manuscript, in any style and any chunks, whenever the calls return (proved.stet).
- **Words and paragraph breaks never change.** All that can differ is the shape of a quote mark, or a run of hyphens, dashes, dots and ellipses with the spaces beside it. Words are never joined or split, and blank lines stay as they are.
- **Verbatim passages are untouched.**
- **A second run changes nothing in the text,** even in another style.

It's also proved that the step which curls quotes leaves no straight one outside verbatim passages, and gives an apostrophe to each elision that it finds in the list. Looking a word up, and that the apostrophe keeps its shape through the step for dashes, are only tested.

## What's only tested
- Decoding and encoding UTF-8, and the few lines in punctuate.stet that join them to the proved code.
- Which way each quote faces, which dash or ellipsis is printed, and the queries. Besides examples, generated novels are compared with a model.
- That the text and the queries don't depend on how the draft is cut into chunks.
- That no draft makes it panic, and that its time grows in step with the draft. It converts about 40 MB a second.
- The C caller, by test/hosts.sh.

Telling a quote from an apostrophe is a guess from English spelling, and can be wrong. To settle one, type the curly mark yourself.
