# punctuate

A library for C programs that turns a manuscript's plain quotes, hyphens and dots into book punctuation. SPEC.md describes it, and NOTES.md has its rules.
