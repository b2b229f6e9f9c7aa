# Reviews

## 2027-01-08, at 1c9090f
I ran about 200 hand-written drafts through hosts/c/export.c: nested, interrupted and reopened speech, dialect, measures, emphasis, codes, mixed curly marks, pauses in spaced styles, sentence gaps, CR LF and a byte order mark. A C caller pushed one byte at a time, with empty chunks and bad UTF-8 too. 50 MB drafts, as one paragraph and as many, gave the same text for either size of chunk. 4,500 drafts of repeated marks, 200,000 characters each, brought no panic and none took over 0.3 s.

Below, the style is the default unless one is named, and ¶ is a blank line.

### Bugs, worst first
**1. A well-formed interrupted speech loses two of its quotes, with no query.**
- Input: `'Listen, Martin'--she took his arm--'you must go.'`
- Right: `“Listen, Martin”—she took his arm—“you must go.”`, perhaps with a doubtful quote query at 1:16. That's what it gives for `'You must go.'`, and with Peter for Martin. NOTES.md makes a mark before a lower-case word an apostrophe only if nothing closes it and no speech could begin there. This one has a sure closing mark, and follows a dash.
- Got: `“Listen, Martin’—she took his arm—’you must go.”`, and no query. With single-first quotes, the mark before `you` still faces the wrong way.
- The same happens with Berlin or aspirin for Martin, in `'Listen, Martin', she said, 'you must go.'`, and in `'Thanks' came hard to him, and 'sorry' harder.`, which gives `“Thanks’ came hard to him, and ’sorry” harder.`

**2. A plain measure hides a lost closing quote, and is printed as that quote.**
- Input: `"Come in, he said. He was 5'10" tall. "Sit down."`
- Right: `5′10″`, and an unclosed speech at 1:1, by rule 6. It gives both if `"Sit down."` is left off. At the least there should be a query, as there is when a possessive closes a speech. README.md warns only of a measure that doesn't look like one, and `5'10"` is NOTES.md's own example of one that does.
- Got: `“Come in, he said. He was 5′10” tall. “Sit down.”`, and no query.
- The same happens with `a 12" record`, and with `6' tall` in single quotes.

**3. A listed elision gets an opening quote if emphasis begins after its mark.**
- Input: `"'*Tis* true," he said.` or `"Get '_em_!" he said.`
- Right: `“’*Tis* true,” he said.` and `“Get ’_em_!” he said.`, with no query. SPEC.md says that a listed elision always gets an apostrophe, and `*'Tis*` does.
- Got: `“‘*Tis* true,” he said.` and `“Get ‘_em_!” he said.`, each with a false unclosed speech. `'*Tis* true, she thought.¶'Yes,' he said.` gives `“*Tis* true`, with no query at all.

**4. After a byte order mark, a dash that begins the manuscript gains an indent.**
- Input: U+FEFF and then `--Come in, he said.¶--Why?`, with either spaced dash.
- Right: both lines begin with the dash, since NOTES.md says that a line keeps its indent.
- Got: the first line has a space before its dash, and the second doesn't.

**5. A hyphen before an apostrophe becomes a dash.**
- Input: `Add the suffix -'s to it.`
- Right: `Add the suffix -’s to it.` NOTES.md makes a lone hyphen a dash before a space, a line break or a closing quote, and this mark closes nothing.
- Got: `Add the suffix—’s to it.`, and no query.

### Known gaps, for the owner to decide
README.md or NOTES.md allows each of these, but each prints wrong marks from a correct draft, with no query.
- **A speech that ends in a name like Kevin, with its comma outside.** `'Hello, Kevin', she said.¶'Hello', he said.` gives `“Hello, Kevin’, she said.` The next speaker is taken to reopen it. This is ordinary British dialogue, so it's the likeliest of these. Should a speech that stays open past a look-alike get a query?
- **Dialect or a year, closed by a stray mark.** `He gave 'er a hug an' tol' Sam.` gives `He gave “er a hug an’ tol” Sam.`, and `In '49 he was 6' and thin.` gives `In “49 he was 6” and thin.`
- **A long speech that begins with two digits.** `'20 men came.¶'They all died.'` begins `’20 men`.
- **A stammer that spells an elision.** `"She said 'N-no' and left."` gives `’N-no’`.

### Smaller things
- A second run asks about a mark that the list settled, even with the same list: `Warner Bros.’ lot` gets an unopened speech with `Bros.'` listed. README.md warns of this only for codes.
- In the spaced styles, a space can land inside emphasis, so `*Wait--*he said` gives `*Wait – *he said`. Spaced dots aren't set apart from `$5`, `50%` or `Note:`.

## 2027-01-08, second review, at 4365bd1
The code is as it was in the review above, so its bugs still stand. I looked mostly at drafts with a known answer, and at what one lost mark does to them:
- 1,320 generated dialogues, in single and double quotes, all came out right. I then left out each speech mark in turn, which made 5,280 drafts, and read a sample of each kind that got no query. That found bugs 1 and 2.
- About 600 hand-written drafts tried stammers, abbreviations, quoted numbers and letters, marks beside verbatim passages, odd list entries, other scripts and README.md's answers to the queries.
- A C caller ran filters on four threads at once, moved them between threads, dropped them midway, and had lists, chunks and endings refused. The text was always the same, valgrind reported nothing, and memory stayed near 2 MB over 160,000 filters.
- 800 drafts of one repeated pattern and then another, 300,000 characters each, brought no panic, and none took 0.2 s. A list of 12,000 entries didn't slow a 10 MB draft.

As above, the style is the default, and ¶ is a blank line.

### Bugs, worst first
**1. A lost closing quote gets no query if the speech resumes in lower case, in single quotes.**
- Input: `'Come in, he said, 'and sit down.'`
- Right: `“Come in, he said, “and sit down.”`, and an unclosed speech at 1:1. That's what it gives for `'And`, or in double quotes. Rule 6 asks for the query, and NOTES.md says that a second opening mark of the same kind ends the first speech, with a query.
- Got: `“Come in, he said, ’and sit down.”`, and no query. So "he said" is printed as part of the speech, and the opening quote as an apostrophe.
- It happened in every generated dialogue whose second half began with a lower-case word, after a comma, a dash or a question mark. A quote that's nested in its own kind is missed too: `'What do you mean, 'nice'?' she asked.` gives `’nice’`, with no query.
- The first review's bug 1 has the same wrong mark, but needs a word like Martin. This takes only one forgotten quote in ordinary British dialogue.

**2. A lost opening quote gets no query after a speech whose single closing quote touches its last word.**
- Input: `'Hello', he said. Sit down.'`
- Right: `“Hello”, he said. Sit down.’`, and an unopened speech at 1:28, as it gives for `'Hello,' he said.` NOTES.md says that a closing quote with no opening one gets a query, and `Hello'` doesn't look like a possessive or a dropped letter.
- Got: `“Hello’, he said. Sit down.”`, and no query. The narration becomes speech.
- `Hello', he said.` gets no query either, though `Hello", he said.` does. That mark could be an unknown clipped word's, so the owner may want it left. But then an author who puts commas outside single quotes is hardly ever told of a lost opening quote, and README.md doesn't say so.

**3. In a correct draft, a possessive after an abbreviation takes the closing quote from an earlier phrase.**
- Input: `'Casablanca' was made on Warner Bros.' lot.`
- Right: `“Casablanca” was made on Warner Bros.’ lot.`, as it gives with `Bros.'` listed. Or else a query, since NOTES.md's known limit is that `Bros.'` "leads to a false query", which tells the author to list it.
- Got: `“Casablanca’ was made on Warner Bros.” lot.`, and no query.

**4. A speech that begins with a stammered S loses its opening quote after a dash or an ellipsis.**
- Input: `'Wait'--he coughed--'S-sorry.'`
- Right: `“Wait”—he coughed—“S-sorry.”`, as it gives for `'T-Tom.'` The word isn't listed, and NOTES.md says that an elision with a capital has to be listed or coded.
- Got: `“Wait’—he coughed—’S-sorry.”`, and no query.
- `He stopped--'S-sorry.'` and `'Wait,' he said...'S-sorry.'` get the same apostrophe, with a false unopened speech.

**5. An abbreviation that's used as a verb opens a speech in the middle of the word.**
- Input: `He O.K.'ed it.¶'Good,' she said.`
- Right: `He O.K.’ed it.`, as it gives for `O.K.'d`.
- Got: `He O.K.“ed it.`, and no query. Without the second paragraph there's a false unclosed speech. `The 1%'ers came.` gets an opening quote too.

### Known gaps, for the owner to decide
NOTES.md's rules allow each of these, but each goes wrong on a correct draft. Only the last has a query.
- **A title or a sign that begins with two digits and ends in s.** `'12 Monkeys' opened.` gives `’12 Monkeys’`, and `The sign said '24 hours' underneath.` gives `’24 hours’`.
- **A long quotation that begins in lower case, in the middle of a sentence.** `He wrote that 'the war was over.¶'And that was that.'` gives `’the war`.
- **The first review's Kevin gap is wider than names.** `'Ha ha', he said.¶'Hi', she said.` gives `“Ha ha’, he said.` So do speeches that end in Yo, Mo or Plan D, and one with a note after its closing quote, as in `'It was love'{1}`.
- **A speech that ends like a measure.** `"Give me a 10" shouted the judge.¶"No."` gives `“Give me a 10″ shouted`.
- **A false query that README.md's answer doesn't clear.** In `"Dear Tom.¶{\noindent}"Yours."` the speech reopens and closes, but is queried as unclosed. README.md says to code the reopening mark with `\<`, and that changes nothing. The same goes for `(` or `> ` before the mark.

### Smaller things
- A list that begins with a byte order mark, as one read from a file may, is refused at its first entry, though a draft may have one.
- `He dotted his 'i's.` gives `’i’s`, with no query.
