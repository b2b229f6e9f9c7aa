# Notes

## Rules that must always hold
1. **My words are never changed.** Letters, digits, line breaks and paragraph breaks come out as they went in, and words are never joined or split.
2. **What I mark verbatim is untouched.**
3. **A listed elision such as 'tis always gets an apostrophe.**
4. **Running the result through again changes nothing.**
5. **It doesn't matter how the export tool cuts up the file,** even inside a code. The text and the queries are the same.
6. **I'm told about speech that never ends,** and not about speech that reopens in each paragraph and then closes.
7. **A mark that I've coded is printed as I said,** in every style and whatever is around it, unless it begins a listed elision.

## Other rules
These are the rules that neither SPEC.md nor README.md gives. LIMITS.md says where they lead to a wrong guess.

**Quotes**
- The house style chooses between single and double quotes by how deeply the speech is nested, whichever the author typed.
- Nested quotes have to alternate between single and double in the draft. A second opening mark of the same kind ends the first speech, with a query. If a mark such as the one in `'ome` comes between them, and the first speech does close later in its paragraph, the second is taken to be inside it.
- A mark that's curly already is never changed, even a wrong one, and a curly closing quote never opens a speech. A British result can rightly hold `‘Tis` for a typed `"Tis`, so mending such marks would break rule 4.
- A curly mark makes its pair keep the kind that was typed, along with the quotes that are nested with it. That holds from its paragraph to the speech's end. Earlier paragraphs, and the next speech, have the house style.

**Apostrophes and primes**
- A listed elision is matched even where a quote was meant, and any run of `*` and `_` may come between its mark and the word, as in `'*Tis*`. Its accents have to be encoded as they are in the list.
- A mark before an unlisted lower-case word, as in `'is hat`, is an apostrophe if nothing closes it, unless it stands where a speech could begin. One before a capital, as in `'Arry`, has to be listed or coded.
- A mark before a two-digit year or a common word that has lost its h, as in `'49` and `'ome`, is an apostrophe wherever it stands, unless it's closed by a mark that isn't a look-alike. The words are in src/words.stet.
- After a digit or a fraction, a mark that closes nothing is a prime, except in a word such as `1990's`.
- A *look-alike* is the mark of a possessive, a dropped letter or a plain measure, as in `boys'`, `goin'`, `5'10"`, `a 12" record` and `6' tall`. It closes a quotation only if no surer closing mark follows. Of several marks that could, the first that isn't a look-alike wins. If only look-alikes follow a speech that runs to its paragraph's end, the speech stays open.
- The marks in `rock 'n' roll` and `cup o' tea` never close a quotation, unless a code says so. With `-n` listed, `'n'` is judged like any other quoted letter, so in `rock 'n' roll` it gets a doubtful quote query.

**Doubtful marks**
- A doubtful mark gets one query, and none if a code or the list has settled it. Emphasis marks or a closing brace may come between a word and the mark that ends it.
- A closing quote is doubtful if it's a plain measure's, or if it's single and comes straight after a word that ends in s or looks like `goin'` or `ol'`. It isn't after a word that's known to be whole, such as yes, begin or again, or if both marks of the pair are curly. In a speech of several paragraphs, the pair is the two marks of the last one.
- A straight single mark that's printed as an apostrophe is doubtful if it could be a quote of the innermost speech or quoted phrase around it. That has to be typed in single quotes, straight or curly.
  - It could open one if it begins a word, and follows a dash, or one of `,;:.?!` and then spaces or a line break. A two-digit year or decade, or a common word that has lost its h, doesn't count.
  - It could close one if it ends a word, and one of `,;:.?!`, a dash or the paragraph's end comes straight after it. Spaces may come before the paragraph's end, and the speech has to be still open there.
  - The dash may be typed or printed, and spaces may come between it and the mark. So may a line break, if the dash is first. A bullet or a line of only hyphens isn't one.

**Codes**
- A backslash that isn't part of a code is plain text, even in `\"`. One backslash doesn't escape another, so `\\'` gives `\’`.
- `\>` is a sure closing mark of its typed kind, so it outranks look-alikes before it. With nothing to close, it keeps its typed kind and is queried as unopened.
- A mark that's coded as an apostrophe or a prime opens nothing, closes nothing and gets no query.
- Other marks, dashes and ellipses are judged as if a code's characters weren't there.
- A listed elision overrules any code but `\'`, with one query. A code outranks an entry such as `comin'`, with none.

**The author's list**
- A word is a run of letters and digits. So `Briens'` matches in `O'Briens'`, and `t'` matches in `can't'`.
- The full stop is part of the spelling, so `Bros.'` and `Bros'` are different entries. Emphasis marks may come just before the mark, as in `*Bros.*'`, but not before the full stop, and a brace may not.

**Paragraphs and queries**
- Lines end with LF or CR LF. A line is blank if it has only spaces of any kind, form feeds or a byte order mark.
- A speech goes on if the next paragraph begins with its opening mark, and nested ones reopen in order, with or without spaces between their marks. Extra blank lines and wholly verbatim paragraphs don't interrupt a speech, but a scene break does.
- A speech that never ends gets one query, at its first opening mark, which also gives the line where it last reopened.
- A column counts every character of the draft, with its codes and spaces. A query about a coded mark points at the quote.
- A paragraph's queries come in this order: overruled codes, earlier speeches that it doesn't reopen, its own marks that have no partner, doubtful quotes, doubtful apostrophes and split pauses.

**Dashes and ellipses**
- Two or three hyphens are a dash, and so is one with a space before it and a space, a tab, a line break, a closing quote or an apostrophe after it. Four or more become `——`, as in `Mr. D——`.
- Hyphens in words and number ranges, a lone one at the start of a line, and a line of only hyphens are left alone.
- The style sets the spaces around a dash, but a line keeps its indent.
- `...` and `. . .` are an ellipsis. Exactly four dots are a full stop and an ellipsis, and more are one ellipsis. A dot between a space and a word, as in `.45` or `.bashrc`, isn't a fourth, unless it ends a spaced row before a capital.
- Spaced dots are set apart from the words on either side, but not from the inside of a quote or a bracket.

**Pauses that a wrap has split**
- These stay as typed, and get one query at the first dot or hyphen of a line that isn't its paragraph's first. The line's indent, and blanks at the end of the line before, make no difference.
- One or two dots, spaced or not, are queried if the line before ends with a dot in the draft. A whole ellipsis doesn't count, typed or printed, and nor does a dot that touches the next word, as in `.45`.
- A lone hyphen is queried if it would be a dash in the middle of a line, even if it's all that its line has. It's a bullet if the line before ends with a colon, or another line of the paragraph begins with such a hyphen outside a verbatim passage. A scene break such as `- - -` is neither.

**Gaps between sentences**
- A *gap* is two or more ordinary spaces with more text after them on their line, which may be a verbatim passage. A run that has a tab, any other kind of space or a byte order mark isn't one. A gap after a sentence is closed to one space in every style, with no query.
- A sentence ends with `.`, `?`, `!`, `:` or an ellipsis, and then any number of quote marks, `)`, `]`, `*` and `_`. An abbreviation's full stop counts. So does a straight quote that `\#` prints as a prime, but a typed `′` or `″` doesn't, and nor does a brace.
- A dash ends a sentence too, typed or printed, if at least one of those closing marks follows it. That includes `----`.
- Dashes and ellipses are found before gaps, and a typed dash takes in its spaces. So `"I was-- "` ends a sentence, but `“I was— ”` doesn't, and `ended.  . . . Then` gives `ended. … Then`.
- A gap stays in a row of three or more *loose* dots that have only ordinary spaces between them, as in `so.  .  .` and `so..  .`. A dot is loose unless it's part of a typed ellipsis, even one of four dots, or a no-break space ties it to another.
- Beside an ellipsis, a gap also stays if closing it would print `. . .` with ordinary spaces, since rule 4 comes first. Gaps are closed from the left, so with spaced dots `so.  .  ...` keeps only its second.

**Verbatim passages**
- Braces nest, and may span paragraphs. A `}` that closes nothing is plain text. They stay in the result, since a second run would otherwise convert the passage, so the caller has to drop them before printing.
- A passage counts as one word of its paragraph, even if it has blank lines.
- The filter holds back only the current paragraph. A passage that never closes runs to the end of the manuscript, so all of that is held in memory.
