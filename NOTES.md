# Notes

## Rules that must always hold
1. **My words are never changed.** Letters, digits, line breaks and paragraph breaks come out as they went in, and words are never joined or split.
2. **What I mark verbatim is untouched.**
3. **A listed elision such as 'tis always gets an apostrophe.**
4. **Running the result through again changes nothing.**
5. **It doesn't matter how the export tool cuts up the file,** even inside a code. The text and the queries are the same.
6. **I'm told about speech that never ends,** and not about speech that reopens in each paragraph and then closes.
7. **A mark that I've coded is printed as I said,** in every style and whatever is around it, unless it begins a listed elision.

## Other rules
**Quotes**
- The house style chooses between single and double quotes by how deeply the speech is nested, whichever the author typed. One setting keeps the author's choice.
- A mark that's curly already is never changed, even a wrong one as in `‘tis`, or one in another house's style. A British result can rightly hold `‘Tis` for a typed `"Tis`, so mending those would let a second run change the text.
- A mark such as the one in `boys'` or `goin'` closes a quotation only if no surer closing mark follows. Of several, the first that doesn't look like a possessive or a dropped letter wins. Those in `rock 'n' roll` and `cup o' tea` never close one, unless a code says so.
- If only such look-alikes follow a speech that runs to its paragraph's end, the speech stays open.
- A single mark that closes a quotation gets a "doubtful quote" query if it's straight after a word that ends in s, or looks like `goin'` or `ol'`. Emphasis marks or a closing brace may come between them. There's none after a word that's known to be whole, such as yes, begin or again, or if both marks of the pair are curly. In a speech of several paragraphs, the pair is the two marks of the last one.
- A straight single mark that's printed as an apostrophe gets one "doubtful apostrophe" query if it could be a quote of the innermost speech or quoted phrase around it. That has to be typed in single quotes, straight or curly. There's none if a code, a listed elision or an entry has settled the mark.
  - It could open one if it begins a word, and follows a dash, or one of `,;:.?!` and then spaces or a line break. A two-digit year or decade, or a common word that has lost its h, isn't queried.
  - It could close one if it ends a word, and one of `,;:.?!`, a dash or the paragraph's end comes straight after it. The speech has to be still open when that paragraph ends. Emphasis marks or a closing brace may come between the word and the mark, and spaces between the mark and the paragraph's end.
  - The dash may be typed or printed, and spaces may come between it and the mark. So may a line break, if the dash is first. A bullet or a line of only hyphens isn't one.
- A listed elision is matched as a whole word, in any case, even where a quote was meant, as in `the letter 'n'`. Any run of `*` and `_` may come between the mark and the word, as in `'*Tis*`. Its accents have to be encoded as they are in the list.
- An unlisted one before a lower-case word, as in `'is hat`, is an apostrophe if nothing closes it, unless it stands where a speech could begin. One with a capital, as in `'Arry`, has to be listed or coded.
- One before a two-digit year or a common word that has lost its h, as in `'49` and `'ome`, is an apostrophe wherever it stands, unless it's closed by a mark that doesn't look like a possessive or a dropped letter. The words are in src/words.stet.
- After a digit or a fraction, a mark that closes nothing is a prime, except in a word such as `1990's`. One that's plainly a measure, as in `5'10"`, `a 12" record` or `6' tall`, is a look-alike, as a possessive is. If it closes a quotation it gets a doubtful quote query, whether it's single or double, unless it's coded or both marks of the pair are curly.
- Nested quotes have to alternate between single and double in the draft. A second opening mark of the same kind ends the first speech, with a query. If a doubtful mark such as the one in `'ome` comes between them, and the first speech does close later in its paragraph, the second is taken to be inside it.
- If one mark of a pair is curly already, the pair keeps the kind that was typed, and so do the quotes nested with it in its paragraph.

**Codes**
- A code goes directly before a straight quote, outside any verbatim passage, and is left out of the result. Any other backslash is plain text, and one backslash doesn't escape another, so `\\'` gives `\’`.
- `\<` opens a quotation. It reopens a running speech only if nothing but quote marks, emphasis and spaces comes before it in its paragraph.
- `\>` is a sure closing mark of its typed kind, so it outranks look-alikes before it and is never doubtful. With nothing to close, it keeps its typed kind and is queried as unopened.
- `\'` is an apostrophe, and `\#` makes a prime or a double prime. These open nothing, close nothing and get no query.
- A code settles only its own mark. Other marks, dashes and ellipses are judged as if its characters weren't there. Columns count them, and a query points at the quote.
- A listed elision overrules any code but `\'`, and its mark then gets one "overruled code" query. These come first among a paragraph's queries.

**The author's list**
- An entry such as `comin'` or `Bros.'` makes a straight single mark after that spelling an apostrophe, as `\'` would. A code on the mark outranks it, with no query. `'avin'` counts as both `'avin` and `avin'`.
- The full stop is part of the spelling, so `Bros.'` and `Bros'` are different entries. Emphasis marks may come just before the mark, as in `*Bros.*'`, but not before the full stop, and a brace may not.
- For any entry, a word is a run of letters and digits. So `Briens'` matches in `O'Briens'`, and `t'` matches in `can't'`.
- `-cause` or `-'cause` takes a built-in elision off the list, unless another entry adds it. Any other entry that begins with a hyphen is refused, even `-'n'`.
- With `-n`, `'n'` is judged like any other quoted letter, even in `rock 'n' roll`, where it then gets a doubtful quote query.

**Speech across paragraphs**
- A speech goes on if the next paragraph begins with its opening mark, and nested ones reopen in order, with or without spaces between their marks. So a forgotten closing quote just before another speaker's paragraph can't be noticed.
- Once a curly mark has made a speech keep its typed kind in one paragraph, it keeps that kind to its end, and so do the quotes nested in it. Its earlier paragraphs, and the next speech, have the house style.
- Extra blank lines and wholly verbatim paragraphs don't interrupt a speech. A scene break does.
- A speech that never ends gets one query, at its first opening mark. A closing quote with no opening one gets a query too, and a curly closing quote never opens a speech.
- Lines end with LF or CR LF. A line is blank if it has only spaces of any kind, form feeds or a byte order mark.

**Dashes and ellipses**
- Two or three hyphens are a dash, and so is one with a space before it and a space, a line break or a closing quote after it. Four or more become `——`, as in `Mr. D——`.
- Hyphens in words and number ranges, a lone one at the start of a line, and a line of only hyphens are left alone.
- The style sets the spaces around a dash, but a line keeps its indent.
- Spaced dots are set apart from the words on either side, but not from the inside of a quote or a bracket.
- `...` and `. . .` are an ellipsis. Exactly four dots are a full stop and an ellipsis, and more are one ellipsis. A dot between a space and a word, as in `.45` or `.bashrc`, isn't a fourth, unless it ends a spaced row before a capital.

**Spaces between sentences**
- A gap after the end of a sentence is printed as one space, in every style, with no query. Columns count all of the draft's spaces.
- A sentence ends with `.`, `?`, `!`, `:` or an ellipsis, and then any number of quote marks, `)`, `]`, `*` and `_`. An abbreviation's full stop counts.
- A dash ends one too, typed or printed, if at least one of those marks follows it. That includes `----`. A typed dash takes in its spaces first, so `"I was-- "` ends a sentence, but `“I was— ”` doesn't.
- A straight quote counts with any code, even if `\#` prints it as a prime. A prime that's typed as `′` or `″` doesn't count, and nor does a brace, so the spaces in `{Go.}  Now` stay.
- A gap is two or more ordinary spaces with more text after them on their line, which may be a verbatim passage. A run that has a tab, any other kind of space or a byte order mark isn't one.
- Dashes and ellipses are found before any gap is closed. So a dash still takes in the spaces around it, and `ended.  . . . Then` gives `ended. … Then`.
- Dots with wide spaces aren't an ellipsis. Where three or more dots have nothing but ordinary spaces between them, and none is part of an ellipsis, those spaces stay as typed, as in `so.  .  .` and `so..  .`. Every dot of a typed `....` is part of an ellipsis, and so is a dot that a no-break space ties to another.
- Beside an ellipsis, a gap also stays if closing it would print `. . .` with ordinary spaces, since rule 4 comes first. Gaps are closed from the left, so with spaced dots `so.  .  ...` keeps only its second.

**Pauses that a wrap has split**
- These stay as typed, and get one "split pause" query at the first dot or hyphen of a line that isn't its paragraph's first. The line's indent, and blanks at the end of the line before, make no difference.
- One or two dots, spaced or not, are queried if the line before ends with a dot in the draft. A whole ellipsis doesn't count, typed or printed, and nor does a dot that touches the next word, as in `.45`.
- A lone hyphen is queried if it would be a dash in the middle of a line, even if it's all that its line has. It's a bullet if the line before ends with a colon, or another line of the paragraph begins with such a hyphen outside a verbatim passage. A scene break such as `- - -` is neither.

**Verbatim**
- Braces mark a passage, `{like "this"}`. They nest, and may span paragraphs. They stay in the result, since a second run would otherwise convert the passage, so the export tool has to drop them before printing.
- A passage counts as one word of its paragraph, even if it has blank lines. One that never closes runs to the end of the manuscript, which is then held in memory, and gets a query.
- A `}` that closes nothing is plain text.
