# punctuate

This library turns a novelist's plain draft into book punctuation. It makes straight quotes curly, turns `--` into a dash and `...` into an ellipsis, and leaves one space between sentences. It tells quotes from apostrophes, and follows speech from one paragraph to the next. Where a mark is doubtful or a speech never ends, it asks the author with a *query*.

It's written in Stet, and a C program calls it. A small export tool comes with it.

## Convert a manuscript
Build the library and the export tool, and give the tool a draft in UTF-8.

```sh
stet build --lib c punctuate.stet -o dist/c
cc -O2 -iquote dist/c hosts/c/export.c dist/c/libpunctuate.a -o dist/export
dist/export <<'END'
"'Tis the boys' dog--she said 'run'...

"So I typed {rm --force "x"}."

They were 'friends' once.
END
```
```text
“’Tis the boys’ dog—she said ‘run’…

“So I typed {rm --force "x"}.”

They were “friends” once.
```
The result goes to standard output, so `dist/export < draft.txt > book.txt` converts a file. Text in `{braces}` is verbatim, and comes out just as it went in, braces and all. Queries go to standard error. The tool exits with 0 if it had none, with 1 if it had some, and with 2 if it failed.

These options choose the house style. The first choice of each is the default.

| Option | Choices |
|-|-|
| `--quotes=` | `double-first` “a ‘b’”, `single-first` ‘a “b”’, or `as-typed` |
| `--dashes=` | `closed-em` a—b, `spaced-en` a – b, or `spaced-em` a — b |
| `--ellipses=` | `one-character` …, or `spaced-dots` . . . with no-break spaces |

A blank line ends a paragraph. If each line of your draft is a paragraph, add `--line-paragraphs`.

## Answer a query
The draft above gets one query, about the mark after `friends` at line 5, column 19. It begins:
```text
5:19: This mark was taken to close a quotation. Type \>' if it does, or \' if it's an apostrophe.
```
You answer a query by changing the draft and running it again. Here the guess was right, so type `'friends\>'` to say so.

| The query says | Its name | How to answer it |
|-|-|-|
| A speech never closes. | `unclosed_speech` | Supply the lost quote. If it's there but was missed, put `\>` before it. If the queried mark is an apostrophe, type `\'`. |
| A quote closes a speech that never opened. | `unopened_speech` | Supply the opening quote, or put `\<` before it if it was missed. If the queried mark isn't a quote, type `\'`, `\#'` or `\#"`. |
| A verbatim passage never closes. | `unclosed_verbatim` | Type the `}`, or delete the `{`. |
| A mark was taken to close a quotation. | `doubtful_quote` | If it does, put `\>` before it. If it's an apostrophe, type `\'` or list the word. If it's feet or inches, put `\#` before it. In those two cases, a closing quote may be lost. A curly mark has to be retyped straight. |
| A pause was left as typed. | `split_pause` | A line wrap has broken a `. . .` or a ` - `. Type `...` or `--`, which a wrap can't break. If it isn't a pause, put it in braces. |
| A code was ignored. | `overruled_code` | The mark begins a listed elision. Delete the code, or take the word off the list. |
| A mark was taken for an apostrophe. | `doubtful_apostrophe` | If it is one, type `\'` or list the word. If it closes the speech, type `\>'`. If it opens one, type `\<'`, and make sure that the speech before it closes. |

Some wrong guesses get no query. LIMITS.md lists the known ones, with their cures.

### Settle one mark with a code
A code goes directly before a straight quote, outside any verbatim passage. It settles just that mark, and is left out of the result.

| Code | What the mark is | Draft | Result |
|-|-|-|-|
| `\<'` or `\<"` | An opening quote | `The \<'ad campaigns\>' ran.` | The “ad campaigns” ran. |
| `\>'` or `\>"` | A closing quote | `'Hard Times\>' sold well.` | “Hard Times” sold well. |
| `\'` | An apostrophe | `"\'Arry's here."` | “’Arry’s here.” |
| `\#'` or `\#"` | A prime or a double prime | `"It was 12\#" or so."` | “It was 12″ or so.” |

`\<` can also reopen a speech that runs on from the paragraph before, but only if nothing but quote marks, emphasis and spaces comes before it in its paragraph.

### Settle a word with the list
An *elision* is a word such as 'tis that begins with an apostrophe. The common ones are built in (src/elisions.stet). You can add your own words, as in `--elisions="'ome comin'"`. Entries have spaces or line breaks between them, and match whole words in any case.

| Entry | What it does |
|-|-|
| `'ome` or `ome` | A straight single mark before the word is always an apostrophe, even if a code says otherwise. |
| `comin'` or `Bros.'` | A straight single mark after that spelling is an apostrophe, unless it has a code. |
| `'avin'` | It counts as both `'avin` and `avin'`. |
| `-cause` or `-'cause` | It takes a built-in elision off the list, unless another entry adds it. |

Any other entry is refused, and the refusal gives its position.

Running the result through again changes no text. But a second run may ask about a mark that a code or the list settled, so keep your answers in the draft and read the queries from that.

## Call it from C
```c
#include <stdio.h>
#include <string.h>
#include "punctuate.h"

static punctuate_Bytes bytes(const char *text) {
  return (punctuate_Bytes){(const uint8_t *)text, strlen(text)};
}

static bool print(punctuate_OutputOrNotUtf8 result) {
  if (result.kind != punctuate_OutputOrNotUtf8_ok) return false;
  if (result.ok.text.size > 0) fwrite(result.ok.text.data, 1, result.ok.text.size, stdout);
  for (size_t i = 0; i < result.ok.queries.size; i++) {
    fprintf(stderr, "query on line %d\n", (int)result.ok.queries.data[i].at.line);
  }
  punctuate_drop_Output(&result.ok);
  return true;
}

int main(void) {
  punctuate_Style style = {.dashes = punctuate_DashStyle_spaced_en};
  punctuate_FilterOrBadElision made = punctuate_Filter_new(&style, bytes("'ome 'Arry"));
  if (made.kind != punctuate_FilterOrBadElision_ok) return 1;

  if (!print(punctuate_Filter_push(&made.ok, bytes("\"Come 'ome, 'Arry--now.\"\n")))) {
    punctuate_drop_Filter(&made.ok);
    return 1;
  }
  return print(punctuate_Filter_finish((punctuate_FilterTaken){&made.ok})) ? 0 : 1;
}
```
This prints `“Come ’ome, ’Arry – now.”`

- `Filter_new` takes the style and the author's list. The style's fields are `quotes`, `dashes`, `ellipses` and `paragraphs`, and zero is each one's default.
- `Filter_push` takes UTF-8 that's cut anywhere, and returns the paragraphs that are complete. A chunk that isn't UTF-8 is refused whole.
- `Filter_finish` returns the rest, and frees the filter.
- A query has a line and a column in the draft, and a concern. The concerns are numbered from 0, in the order of the table of queries above. `Query_message` words a query for the author.

Use a filter from one thread at a time. Running out of memory aborts the process, unless you call through `punctuate_TRY`. To ship the library, write `stet release` in place of `stet build`.

## What's proved
These hold for any manuscript, style, list and chunks. They're proved of the bytes that go in and out of the library. To read the claims, start at proved.stet and at `keeps_rules` in punctuate.stet, whose terms are in src/spec/.
- **Words and paragraph breaks never change, and verbatim passages are untouched.**
- **Apart from the codes, only four things change.** A straight quote becomes one curly mark or prime. Two or more hyphens, or one that's set apart, may become a dash, and the spaces around it may change. Three or more dots become an ellipsis. A gap of two or more spaces may become one space, if it follows a sentence or what could be a speech that a dash breaks off.
- **The result has no gap after a sentence,** unless it's in a verbatim passage, it's among three dots that aren't an ellipsis, or closing it would make `. . .`.
- **A listed elision always gets an apostrophe,** if its mark is straight and is outside any verbatim passage.
- **A coded mark is printed as its code says,** unless it begins a listed elision. It never gets a doubtful quote or a doubtful apostrophe query.
- **A second run changes no text,** even in another style.
- **It makes no difference where the chunks are cut,** to the text or to the queries. A manuscript in UTF-8 is never refused, and a chunk that is refused leaves the filter as it was.
- **Each query gives the line and column of the kind of mark that it asks about,** and never points inside a verbatim passage.
- **A verbatim passage that never closes is queried.**
- **A speech that never ends is queried if it opens with the manuscript's last double quote.** That has to be a `“`, or a `"` between a space or a line's start and a letter from A to Z.
- **A list is refused just if it has a bad entry.**
- **Every call returns, and none panics,** unless memory runs out or the manuscript reaches 2^56 bytes.

It isn't proved that every lost quote is noticed, and some aren't. The filter first guesses what each mark is, and those guesses are only tested. Given the guesses, these are proved of one paragraph at a time (`Dialogue.pair` in src/dialogue.stet):
- Only a later mark of the same kind, single or double, can close a quotation.
- A speech is queried as unclosed just if it breaks off inside its paragraph, or the next paragraph doesn't reopen it.
- A closing quote is queried just if it looks like an apostrophe or a prime, and either mark of its pair is straight.
- An apostrophe is queried just if it stands where the single-quoted speech around it could resume, or could end and is left open.

The proofs take Stet's own UTF-8 functions and Unicode tables as given.

## What's only tested
The rest is tested with examples, and by comparing generated drafts with simple models.
- **Guesses.** The tests check whether an uncoded mark opens, closes or is an apostrophe, whether it's doubtful, which marks pair up, and whether a quote is printed single or double.
- **Queries.** They check those for a closing quote with no opening one, an overruled code and a split pause. They also check that a whole manuscript gets one query for each speech that never ends, and one for each doubtful mark.
- **Layout.** They check where paragraphs end, the spaces around a dash or an ellipsis, and that a long run of hyphens or dots is taken as one. They also check that bullets, scene breaks and widely spaced dots are left alone, and that the gap after a coded prime is closed.
- **The list.** They check which words are built in apart from 'tis, what an entry such as `comin'` does, and how a word that's taken off is judged.
- **The C side.** They run the export tool, check the byte or the entry that a refusal names, and check that the time grows in step with the draft. It converts ordinary prose at over 20 MB a second. The proofs don't cover a bad pointer, or a style field that's out of range.

To run the proofs and the tests, use `stet prove --thorough` and then `stet test --thorough --scripts`. NOTES.md has the finer rules, and AGENTS.md has a map of the code.
