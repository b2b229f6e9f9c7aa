# Known limits
The filter tells quotes from apostrophes by English spelling, and dashes from bullets by the lines around them, so some of its guesses are wrong. This page lists the known ones by their cause. **They get no query, unless the table says so.** The cures use the codes and the list that README.md describes.

The style is the default unless one is named. A ¶ stands for a blank line, and ↵ for a line break.

## A closing quote looks like an apostrophe or a prime
A single mark that touches the end of a word may belong to the word, and any mark after a number may be a measure's. The cure for all of these is to put `\>` before the closing quote.

| Draft | What goes wrong |
|-|-|
| `'Hard Times' sold well.¶'Did it?'` | The speech is taken to run on into the next paragraph. If that doesn't begin with a single quote, the speech is queried as unclosed. |
| `'Hello, Kevin' she said.¶'Hi.'` and `'It was love'{1}¶'Hi.'` | The same happens to a mark with a word, emphasis, a bracket or a note after it. |
| `'Thanks' came hard, and 'sorry' harder.` | The two middle marks become apostrophes, since a surer closing mark follows. |
| `'Hello', he said. Sit down.'` | The first speech runs to the last mark, which hides a lost opening quote. |
| `Hello', he said.` | The mark could be a clipped word's, so the lost opening quote isn't noticed. |
| `"He was 5'10", she said.¶"No."` and `"Give me a 10" shouted the judge.¶"No."` | The closing quote becomes a double prime. If the next paragraph doesn't begin with the same kind of quote, the speech is queried as unclosed. |

## An opening quote looks like an apostrophe
A single mark before a lower-case word or two digits may stand for dropped letters. The cure is to put `\<` before the opening quote, and `\>` before the closing one if that's missed too, as in `\<'12 Monkeys\>' opened.`

| Draft | What goes wrong |
|-|-|
| `The 'ad campaigns' ran.`, `'12 Monkeys' opened.` and `He dotted his 'i's.` | Both quotes become apostrophes. |
| `'20 men came.¶'They all died.'` and `He wrote that 'the war was over.¶'And that was that.'` | The first quote becomes an apostrophe, since nothing closes it in its own paragraph. |
| `'Come in, he said 'and sit down.'` | Inside single quotes, the second opening quote becomes an apostrophe, which hides a lost closing quote. It's queried only after a dash, or one of `,;:.?!` and a space. So it isn't if emphasis, a bracket or a printed `…` comes just before it. |
| `'Come in, he said, 'ave a seat.'` | Nor is it queried before a two-digit year, or a common word that has lost its h. |
| `He stopped--'S-sorry.'` | After a dash or an ellipsis, `'S` is taken for the ending in `Yahoo!'s`. The closing quote is then queried as unopened. Inside single quotes, the first mark is queried as doubtful. |

## An apostrophe or a prime looks like a quote
| Draft | What goes wrong | Cure |
|-|-|-|
| `'Gimme som' more.` | The speech closes at a clipped word that isn't known, which hides a lost closing quote. | List `som'`, or type `\'`. |
| `"It was 12" or so.` and `"He was *5'10*" tall.` | The same happens at a measure that doesn't look like one, or has emphasis before its mark. | Type `\#"`. |
| `He gave 'er a hug an' tol' Sam.` and `In '49 he was 6' and thin.` | Two marks that aren't quotes are paired. | List `'er`, or type `\'49`. |
| `'Casablanca' was made on Warner Bros.' lot.` | A possessive isn't known after a full stop, so it takes the closing quote from `Casablanca`. With nothing to close, it's queried as unopened. | List `Bros.'`. |
| `He O.K.'ed it.` and `The 1%'ers came.` | A speech opens in the middle of the word. It's queried as unclosed, unless the next paragraph begins with a single quote. | Type `\'`. |

## A listed elision always wins
A code can't overrule the list, so the cure is to take the word off it.

| Draft | What goes wrong | Cure |
|-|-|-|
| `the letter 'n'` and `"She said 'N-no' and left."` | Both quotes become apostrophes. | List `-n`. |
| `51°30'N` | The prime becomes an apostrophe. | List `-n`. |

## A speech is followed by how each paragraph begins
| Draft | What goes wrong | Cure |
|-|-|-|
| `"Go.¶"No."` | A lost closing quote isn't noticed if the next speaker begins with the same kind of quote, since that looks like one long speech. | There is none. |
| `"Dear Tom.¶{\noindent}"Yours."` | The speech doesn't reopen, even with `\<`, so it's wrongly queried as unclosed. A `(` or a `> ` before the mark does the same. | Put the mark first, as in `"{\noindent}Yours."` |

## A curly mark is never changed
The cure is to retype the mark straight.

| Draft | What goes wrong |
|-|-|
| `‘tis` | The wrong mark stays, though it may be queried as a speech that never closes. |
| `“He was 5'10” tall.` | A measure or a possessive that closes a quotation isn't queried if both marks of the pair are curly. |
| `'One.¶‘Two.'` | The speech opens with a double quote and closes with a single one. A curly mark makes it keep its typed kind, but its earlier paragraphs have gone out in the house style. |

## Hyphens and dots are judged by their neighbors
| Draft | What goes wrong | Cure |
|-|-|-|
| `d--n` | It gets a dash, so a spaced style prints `d – n`. | Type four hyphens for missing letters. |
| `5 - 3`, or a web address with `--` | It gets a dash. | Put it in braces. |
| `Add the suffix -'s to it.` | The hyphen becomes a dash, as it would before a closing quote. | Type `{-}'s`. |
| `Listen:↵- or don't.` | A dash that a wrap has left at a line's start is taken for a bullet after a colon, or if its paragraph has another. | Type `--`. |
| `So . .↵.Then` | The last dot of a split ellipsis is taken for part of the word that it touches. | Type `...`. |
| `So.  .  .  .  Then` | Dots with wide spaces aren't an ellipsis, so they stay as typed, and a wrap can break them. Beside a real ellipsis, their spaces can come out uneven. | Type `...` or `. . .`. |

## The spaced styles put a space in the wrong place
| Draft | What goes wrong | Cure |
|-|-|-|
| `*Wait--*he said` | With a spaced dash, the space lands inside the emphasis, as in `*Wait – *he said`. | Type `*Wait*--he said`. |
| `so...$5`, `50%...so` and `Note:...so` | Spaced dots aren't set apart from a symbol or a colon. | Type the space yourself. |

## A byte order mark isn't always skipped
The cure is to save the file without one.

| Where it is | What goes wrong |
|-|-|
| Before a dash that begins the manuscript | With a spaced dash, the first line gains a space before its dash. |
| Before the list | The list is refused at its first entry. |
