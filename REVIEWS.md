# Reviews

## 2027-01-08, at 1c9090f
I ran about 200 hand-written drafts through hosts/c/export.c: nested, interrupted and reopened speech, dialect, measures, emphasis, codes, mixed curly marks, pauses in spaced styles, sentence gaps, CR LF and a byte order mark. A C caller pushed one byte at a time, with empty chunks and bad UTF-8 too. 50 MB drafts, as one paragraph and as many, gave the same text for either size of chunk. 4,500 drafts of repeated marks, 200,000 characters each, brought no panic and none took over 0.3 s.

Below, the style is the default unless one is named, and ¶ is a blank line.

### Bugs, worst first
**1. A well-formed interrupted speech loses two of its quotes, with no query.**
- Input: `'Listen, Martin'--she took his arm--'you must go.'`
- Right: `“Listen, Martin”—she took his arm—“you must go.”`, perhaps with a doubtful quote query at 1:16. That's what it gives for `'You must go.'`, and with Peter for Martin. NOTES.md makes a mark before a lower-case word an apostrophe only if nothing closes it and no speech could begin there. This one has a sure closing mark, and follows a dash.
- Got: `“Listen, Martin’—she took his arm—’you must go.”`, and no query. With single-first quotes, the mark before `you` still faces the wrong way.
- The same happens with Berlin or aspirin for Martin, in `'Listen, Martin', she said, 'you must go.'`, and in `'Thanks' came hard to him, and 'sorry' harder.`, which gives `“Thanks’ came hard to him, and ’sorry” harder.`

**2. A plain measure hides a lost closing quote, and is printed as that quote.**
- Input: `"Come in, he said. He was 5'10" tall. "Sit down."`
- Right: `5′10″`, and an unclosed speech at 1:1, by rule 6. It gives both if `"Sit down."` is left off. At the least there should be a query, as there is when a possessive closes a speech. README.md warns only of a measure that doesn't look like one, and `5'10"` is NOTES.md's own example of one that does.
- Got: `“Come in, he said. He was 5′10” tall. “Sit down.”`, and no query.
- The same happens with `a 12" record`, and with `6' tall` in single quotes.

**3. A listed elision gets an opening quote if emphasis begins after its mark.**
- Input: `"'*Tis* true," he said.` or `"Get '_em_!" he said.`
- Right: `“’*Tis* true,” he said.` and `“Get ’_em_!” he said.`, with no query. SPEC.md says that a listed elision always gets an apostrophe, and `*'Tis*` does.
- Got: `“‘*Tis* true,” he said.` and `“Get ‘_em_!” he said.`, each with a false unclosed speech. `'*Tis* true, she thought.¶'Yes,' he said.` gives `“*Tis* true`, with no query at all.

**4. After a byte order mark, a dash that begins the manuscript gains an indent.**
- Input: U+FEFF and then `--Come in, he said.¶--Why?`, with either spaced dash.
- Right: both lines begin with the dash, since NOTES.md says that a line keeps its indent.
- Got: the first line has a space before its dash, and the second doesn't.

**5. A hyphen before an apostrophe becomes a dash.**
- Input: `Add the suffix -'s to it.`
- Right: `Add the suffix -’s to it.` NOTES.md makes a lone hyphen a dash before a space, a line break or a closing quote, and this mark closes nothing.
- Got: `Add the suffix—’s to it.`, and no query.

### Known gaps, for the owner to decide
README.md or NOTES.md allows each of these, but each prints wrong marks from a correct draft, with no query.
- **A speech that ends in a name like Kevin, with its comma outside.** `'Hello, Kevin', she said.¶'Hello', he said.` gives `“Hello, Kevin’, she said.` The next speaker is taken to reopen it. This is ordinary British dialogue, so it's the likeliest of these. Should a speech that stays open past a look-alike get a query?
- **Dialect or a year, closed by a stray mark.** `He gave 'er a hug an' tol' Sam.` gives `He gave “er a hug an’ tol” Sam.`, and `In '49 he was 6' and thin.` gives `In “49 he was 6” and thin.`
- **A long speech that begins with two digits.** `'20 men came.¶'They all died.'` begins `’20 men`.
- **A stammer that spells an elision.** `"She said 'N-no' and left."` gives `’N-no’`.

### Smaller things
- A second run asks about a mark that the list settled, even with the same list: `Warner Bros.’ lot` gets an unopened speech with `Bros.'` listed. README.md warns of this only for codes.
- In the spaced styles, a space can land inside emphasis, so `*Wait--*he said` gives `*Wait – *he said`. Spaced dots aren't set apart from `$5`, `50%` or `Note:`.
