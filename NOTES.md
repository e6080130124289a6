# Notes

## Open questions
None.

## Rules that must always hold
1. The two poems have exactly the same lines in opposite order, apart from capitals and punctuation.
2. When the partner writes, each of my statements is affirmed or denied in each direction as I
   asked, and neither reading ends on a dangling connective.
3. If an edit of mine breaks rule 2, I'm told. If the poem is sound, nothing is flagged.
4. The partner never loses a statement of mine or makes one up. None is in my poem twice, whatever
   its capitals and whether its quotation marks and apostrophes are straight or curly, even after an
   edit or an `undo`.
5. The paraphrase says what the poem really asserts, even when that isn't what I asked for.
6. The words in the reply to a statement are the words that went into the poem, at the line that it
   names.
7. A phrase of mine affirms, denies, hedges and dangles just as a stock phrase of its kind does, in
   both readings.
8. Neither `teach` nor `drop` changes what either speaker has said, even in a flagged poem.
9. Every phrase in my poem is in the phrasebook, and no statement is, even after an edit or an
   `undo`.
10. In a poem with no flags, every sentence begins with a capital, if it begins with a letter that
    has one, whatever phrases I've taught. The partner never adds a capital in mid-sentence.
11. A `replace` changes every statement that has OLD, even at its end, and no other statement or
    phrase. Or else it's refused with a reason, and changes nothing.
12. The spaces beside an ellipsis between two words never decide whether it ends a sentence.
13. Tidying a statement that's already tidy changes nothing.

## Other rules
### Meaning and writing
- A hedged statement ("I suspect") counts as affirmed, and a doubted one ("I doubt that") as denied.
  Two denials in a row cancel. A connective has to begin its sentence, so one that's next to a
  denial is flagged in one reading.
- Adding a statement rewrites the phrases just above and below it, even if I chose them. Saying it
  again also rewrites those where it was, and replaces who believes it. `again` rewrites them all.
- In the lines that it writes for a statement, `mend` or `again`, the partner puts no stock phrase,
  and repeats none of mine, where one of mine that the resulting poem lacks would do. A denial and a
  doubt do for each other, and so do a connective, an assurance and a hedge. After a `drop`, only
  one of the same kind will do, and that's the only time that it writes a contrast.
- The same input always gives the same poems.

### Edits and replies
- An edit can add no words but a phrase from the phrasebook, except by rewording a statement. A
  `reword` that would repeat another line's statement is refused.
- Deleting a statement's line withdraws the statement. Only what that does to the others is flagged.
- The reason that a line is refused goes to standard output.

### Tidying and capitals
- A statement's accents are stored in one way, however they're typed. Its invisible characters are
  dropped, except for the joiners and selectors after most emoji, a digit or a letter that isn't
  Latin.
- The minus of a grade makes another statement, so "her pie gets an A-" isn't "her pie gets an A".
- An initial keeps its capital. A first word "i" is stored as "I", unless it stays as typed, as "i9"
  does. A sentence's capital goes after any marks that are joined to its first word, as in "'Tis".

### Plain statements
- A statement is refused if it has an unprintable character, has no words, ends with a question
  mark, is several sentences, or begins or ends with a connective. It can end by quoting a question,
  as in: she asks "why?"
- It can't begin with "and", "but", "or", "nor" or "yet", or with a stock connective that's set off
  by punctuation, as in "Besides, she sings". It can't end with a conjunction such as "and" or
  "because", with a phrase like "it is untrue that", or with a clause that has only stock phrases,
  as in "she sings, and the truth is". These go by the stock phrases alone, even dropped ones.
- A final "so" or "yet" is refused just after a comma, a dash or the word "and", so "I told her so"
  and "she is a so-and-so" are taken. Two hyphens, or one with a space beside it, are a dash, and
  "&" is "and". Other marks don't hide those, so this is refused: she says, "so".
- Not every stop ends a sentence. A title's never does (Mr., Mrs., Ms., Mx., Dr., Prof. or Rev.).
  Another abbreviation's does only before "I" or a common word with a capital, such as "She". A
  quoted stop or an ellipsis does before any word with a capital.
- Between two words, an ellipsis ("..." or "…") is judged as if one space followed it and none came
  before, so "she sings...Ann weeps" is refused, and "she is...unusual" is taken. Two in a row count
  as one, and a mark that closes a quotation stays with the ellipsis before it. A fourth stop is a
  full stop, and before a small letter it ends a sentence only if a space follows it. So
  "she is.... unusual" is refused, and "she is....unusual" is taken.

### Phrases
- Phrases are matched ignoring capitals and punctuation, even the minus of a grade. A hyphen or an
  apostrophe inside a word counts, and ' ‘ ’ are one there. Mine are also found however their
  accents are typed, and whatever invisible characters are pasted with them.
- A taught phrase is tidied as a statement is, and also loses any final question marks. A comma or a
  colon is its mark only if that was its last character.
- `teach` is refused for just these reasons, in this order: there's no such kind or no words, it has
  an unprintable character or several sentences, it's in the phrasebook, or it matches a statement
  in the poem. The last names the first such line.
- A statement or a rewording that matches a phrase of mine is told so, even if it also isn't plain,
  as "and mind you" and "fool myself?" aren't.
- `drop` prints the poems only if a line changed.
- `phrases` lists mine after the stock ones of their kind, in the order taught, with no mark and
  with "(yours)". Its heading explains a hinge by "I will not / pretend", even if those are dropped.

### Replacing
- `replace OLD with NEW` is parted at the first "with" that has only spaces beside it, in any
  capitals. If there's none, or a side is empty or invisible, the reply says how to write it.
- OLD is found whatever its curls and however its accents are typed, but other punctuation has to
  match. There must be no letter or digit just before or after it, and an accent or a vowel sign is
  part of its letter. NEW goes in from left to right, and isn't searched again. The statement is
  then tidied as usual.
- The reply counts the lines that had OLD, even one that comes out as it was. A refusal gives the
  first of these reasons: no statement has OLD, a statement would be a phrase or not be plain, or
  two would be the same once all had been changed. The last two name the first such line, or pair.
