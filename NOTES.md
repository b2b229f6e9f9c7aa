# Notes

## Open questions
SPEC.md is a brief, so these were decided without the owner.

- **How is a passage marked verbatim?** With braces, `{like "this"}`. They nest, and may span paragraphs. They stay in the result, since a second run would otherwise convert the passage, so the export tool has to drop them before printing.
- **Does a house style choose between single and double quotes?** Yes, by how deeply the speech is nested, whichever the author typed. One setting keeps the author's choice.
- **What about marks that are already curly?** They are never changed, even a wrong one as in `‘tis`, or one in another house's style. A British result can rightly hold `‘Tis` for a typed `"Tis`, so mending those would let a second run change the text.

## Rules that must always hold
1. **My words are never changed.** Letters, digits, line breaks and paragraph breaks come out as they went in, and words are never joined or split.
2. **What I mark verbatim is untouched.**
3. **A listed elision such as 'tis always gets an apostrophe.**
4. **Running the result through again changes nothing.**
5. **It doesn't matter how the export tool cuts up the file.** The text and the queries are the same.
6. **I'm told about speech that never ends,** and not about speech that reopens in each paragraph and then closes.
