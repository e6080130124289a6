# Notes

## Open questions
None.

## Rules that must always hold
1. The two poems have exactly the same lines in opposite order, apart from capitals and punctuation.
2. When the partner writes, each of my statements is affirmed or denied in each direction as I asked.
3. When the partner writes, neither reading ends on a dangling connective.
4. If an edit of mine breaks rule 2 or 3, I'm told. If the poem is sound, nothing is flagged.
5. The partner never loses or repeats a statement of mine, and never makes one up.
6. The paraphrase says what the poem really asserts, even when that isn't what I asked for.
7. The words in the reply to a statement are the words that went into the poem, at the line that it
   names.
8. No statement is in my poem twice, whatever its capitals and whether its quotation marks and
   apostrophes are straight or curly, even after an edit or an `undo`.
9. A phrase of mine affirms, denies, hedges and dangles just as a stock phrase of its kind does, in
   both readings.
10. Neither `teach` nor `drop` changes what either speaker has said, even in a flagged poem.
11. Every phrase in my poem is in the phrasebook, and no statement is, even after an edit or an
    `undo`.
12. In a poem with no flags, every sentence begins with a capital, if it begins with a letter that
    has one, whatever phrases I've taught.
13. The partner never adds a capital in the middle of a sentence.
14. A `replace` changes every statement that has OLD, even at its end, or is refused with a reason
    and changes nothing.
15. A `replace` never changes a phrase, or a statement that doesn't have OLD.
16. The spaces beside an ellipsis between two words never decide whether it ends a sentence.
17. Tidying a statement that's already tidy changes nothing.

## Other rules
- The phrasebook has the stock phrases and those that I've taught, less any that I've dropped. An
  edit can't add other words, except as a statement.
- Phrases are matched ignoring capitals and punctuation. A hyphen or an apostrophe inside a word
  counts, and ' ‘ ’ are one there. Mine are also found however their accents are typed, and
  whatever invisible characters are pasted with them.
- A taught phrase is tidied as a statement is, and also loses any final question marks. If its last
  character was a comma or a colon, that's its mark, which follows it in the middle of a sentence.
- `teach` is refused for just these reasons, in this order: there's no such kind or no words, it has
  an unprintable character or several sentences, it's in the phrasebook, or it matches a statement
  in the poem. The last names the first such line.
- A statement or a rewording that matches a phrase of mine is refused, and told so even if it also
  breaks a rule for plain statements, as "and mind you" or "fool myself?" would. Those rules go by
  the stock phrases alone, even those that I've dropped.
- `drop` gives each line that had the phrase another of the same kind, an unused one of mine if
  there is one, and changes no other line. It prints the poems only if a line changed. It's refused
  for a phrase that isn't in the phrasebook, and for the last of a kind.
- In the lines that it writes for a statement, `mend` or `again`, the partner puts no stock phrase,
  and repeats none of mine, where one of mine that the resulting poem lacks would do. A denial and a
  doubt do for each other, and so do a connective, an assurance and a hedge.
- `undo` takes back a `teach` or a `drop` as one change, in the phrasebook and in the poem.
- `phrases` lists mine after the stock ones of their kind, in the order taught, with no mark and
  with "(yours)". Its heading explains a hinge by "I will not / pretend", even if those are dropped.
- An edit that breaks the poem is made and flagged, and never refused for that, since some changes
  take two edits. The flag stays until the poem is right again.
- A refusal that answers a pretense's question takes a capital, as a reading's first line does, even
  in a flagged poem. Any other line that follows the question gets none.
- A capital goes after any marks that are joined to the first word, as in "'Tis not for me to". A
  letter whose capital would be two letters, such as "ß" or "ﬁ", is left as it is.
- A sentence that opens with a mark and then a space, as "... you can't make me" and "« non »" do,
  gets no capital, even as a reading's first line.
- A first word "i" is tidied to "I" when a statement or a phrase is read, unless it stays as typed,
  as "i9" does. So it's "I" in mid-sentence too. That isn't the partner adding a capital.
- A hedged statement ("I suspect") counts as affirmed, and a doubted one ("I doubt that") as denied.
- Two denials in a row cancel, and any hedge or doubt among them makes the speaker tentative.
- A connective has to begin its sentence, so one that's next to a denial is flagged in one reading.
- The partner never adds a contrast, such as "but" or one of mine, since it can't tell what
  contrasts. It only writes one in place of another that I drop.
- A statement is refused if it has no words, has an unprintable character, is several sentences or
  ends with a question mark. It can end by quoting a question, as in: she asks "why?"
- It can't begin with "and", "but", "or", "nor" or "yet", or with one of the stock connectives
  that's set off by punctuation, as in "Besides, she sings".
- It can't end with a conjunction such as "and" or "because", with a phrase like "it is untrue
  that", or with a clause that has only stock phrases, as in "she sings, and the truth is".
- Other marks don't hide the comma, dash or "and" before a final "so" or "yet", so this is refused:
  she says, "so". Two hyphens, or one with a space beside it, are a dash, and "&" is "and".
- After an abbreviation that isn't a title, a new sentence begins at "I" or at a common word with a
  capital, such as "She". After a quoted stop or an ellipsis, it begins at any word with a capital.
  So "at 6 a.m. I hear her" is refused, unless it has a comma.
- A name is assumed to follow Mr., Mrs., Ms., Mx., Dr., Prof. or Rev., so a title's stop begins no
  new sentence, whatever word follows it. So "Dr. He's dog barks" is taken, and so is "I live on Elm
  Dr. She parks on my lawn".
- Between two words, an ellipsis ("..." or "…") is judged as if one space followed it and none came
  before. So "she sings...Ann weeps" is refused, and "she is...unusual" is taken. Two in a row count
  as one, and a mark that closes a quotation stays with the ellipsis before it.
- A fourth stop is a full stop, and before a small letter it ends a sentence only if a space follows
  it. So "she is.... unusual" is refused, and "she is....unusual" is taken.
- There are no warnings for doubtful statements. Each is taken or refused, by its punctuation and
  some short lists of words, and that errs both ways.
  - These are taken with no flag, though a reading may dangle or a denial reach only half:
    "she sings, but so", "she mows at 6 a.m. she is loud", "she sings — I weep" and "is she kind".
    Only English stops count, so "？" and "。" don't.
  - These are refused, though they're plain: "she is anything but", "Yet another cat is hers",
    "Sgt. Pepper is her dog" and "at 6 a.m. I hear her".
- Invisible characters are dropped from a statement, except for the joiners and selectors after
  most emoji, a digit or a letter that isn't Latin. An emoji that's also a punctuation mark or a
  mathematical sign, such as "‼", "#" or "↔", loses its selector.
- A statement's final punctuation is dropped, except for the minus of a grade, which README.md
  defines. So "her pie gets an A-" and "her pie gets an A" are two statements. A phrase keeps its
  minus too, but is matched without it.
- A first word loses its capital only if it's a common word such as "She" or "The", so that most
  names and initials keep theirs. It stays as typed if a digit, "&", "/", "+" or a single hyphen
  comes straight after its opening letters, as in "A&E" and "i9".
- Saying a statement again, in any capitals, with straight or curly marks and however its accents
  are typed, replaces it and who believes it. It's printed as it was last typed. A `reword` that
  would repeat another line's statement is refused.
- `replace OLD with NEW` is parted at the first "with" that has only spaces beside it, in any
  capitals. If there's none, or a side is empty or invisible, the reply says how to write it.
- OLD is looked for in statements alone, ignoring capitals, curls and the typing of accents, just as
  when one is said again. There must be no letter or digit just before or after it, and an accent or
  a vowel sign is part of its letter. An apostrophe between an "n" and a "t" counts as a letter.
  Other punctuation has to match.
- Each statement is searched as though it ended with one full stop, whatever it was typed with. So
  "Mrs. B." and "apples." are found at its end, but "apples!" and "apples..." aren't.
- NEW goes in as typed wherever OLD is found, from left to right, and isn't searched again. The
  statement is then tidied as usual, and keeps its line and who believes it.
- The reply to a `replace` counts the lines that had OLD, even one that comes out as it was. The
  numbered poems and any flags follow, and `undo` takes it all back as one change.
- A `replace` is refused for just these reasons, in this order: no statement has OLD, a statement
  would be one that's refused as a phrase or for not being plain, or two statements would be the
  same once all had been changed. The last two name the first such line, or pair of lines.
- Adding a statement rewrites the phrases just above and below it, even if the writer chose them.
  Saying it again also rewrites those where it was, and `again` rewrites all of them.
- Deleting a statement's line withdraws the statement. Only what that does to the others is flagged.
- Line numbers count from the top in both readings.
- A line that's refused gets a reason on standard output, changes nothing, and doesn't affect the
  exit code.
- The same input always gives the same poems.
