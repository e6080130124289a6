# Reviews

## 2027-01-09, at 56ecb39
This review looked where the one below didn't. It found four small bugs, all in how a statement is
read, and all seen in the built program.

### Bugs, worst first
1. **Two sentences are taken as one if the first ends with "Dr." or "Mrs."**

       down I live on Elm Dr. She parks on my lawn
       up she is kind

   The first line should be refused, as it is with "Elm St." NOTES.md says "After an abbreviation, a
   new sentence begins at "I" or at a common word with a capital", and makes no exception. It's
   taken, with no flag and exit code 0, and the admirer says "You will never hear me say / I live on
   Elm Dr. She parks on my lawn." So she affirms the complaint that she was to deny. "She married a
   Dr. I married a fool" is taken too. A test does want "It is Dr. He's dog" taken, so a title's
   exception is deliberate, and the owner may prefer to have it written into NOTES.md.
2. **Two sentences are taken as one if no space follows an ellipsis.**

       down she sings...Ann weeps
       up she is kind

   The first line should be refused, as "she sings... Ann weeps" is. NOTES.md says that after an
   ellipsis a new sentence "begins at any word with a capital". It's taken with no flag, and the
   admirer says "You will never hear me say / she sings...Ann weeps.", which denies only half. Also
   taken are "she sings…Children weep", "she sings ...I weep" and "she sings ...She weeps", though
   "she sings...I weep" is refused.
3. **Initials and names lose their capital if they only begin like a common word.**

       down she is loud
       up A&E knows her as a hero

   The line should read "A&E knows her as a hero". NOTES.md says that a first word "loses its capital
   only if it's a common word", "so that names and initials keep theirs", and "A&E" is no common word.
   The poem reads "You will never hear me say / a&E knows her as a hero.", and both paraphrases have
   "a&E". Neither `reword` nor `replace a&e with A&E` puts it right. Other first words become "a/C",
   "a+", "a1 Plumbing", "in-N-Out" and "an-Mei", and "i9" becomes "I9". Gap 5 below differs, since
   there the first word really is a common one.
4. **A few emoji lose the selector that draws them.** `up she is kind‼️` (U+203C U+FE0F) should keep
   it, since NOTES.md spares "the joiners and selectors after an emoji". The reply has the plain
   mark "‼" alone. The same happens to "#️⃣" and "🙂‍↔️". This is only cosmetic.

### For the owner to decide
README.md or NOTES.md allows each of these, and the review below doesn't list them. Worst first.

1. **A final minus is dropped, so one statement can replace another.** After `up her pie gets an A-`
   and `down her pie gets an A`, the reply is "We had that one", and the poem has just the second.
   Should a minus that's joined to a single capital be kept?
2. **A reading can end on a connective that I've taught.** After `teach connective and mind you,` and
   `both she sings, and mind you`, both poems end "She sings, and mind you.", with no flag. Should a
   statement's end be checked against my phrases too?
3. **An ordinary "but" escapes a denial.** "she is loud, but she is kind" is taken, and after a denial
   its second half can be heard as affirmed. This is a commoner form of gap 3 below.
4. **A question is taken if another mark follows its question mark.** `up *is she kind?*` gives the
   paraphrase "I'm sure that *is she kind?*." So it goes with `is she kind?🙂` and `is she "kind?"`.
   Should these be refused?
5. **A forgotten side can eat a first word.** `Both of her dogs bark` gives "It so happens that / of
   her dogs bark.", and only the reply shows it. Should "both of" and "neither of" be queried?
6. **Ctrl-C loses the poem.** Nothing is saved, and adding a statement doesn't print the poem, so it
   may never have been shown. Should Ctrl-C print a clean copy, as Ctrl-D does?
7. **A script can't tell that a line was refused.** With `down she steals. She digs` among piped
   lines, the poem lacks that statement and the exit code is 0. Should the end of the run say so?

### What was tried
- 1,000 random sessions of 70 commands through the built program, rich in edits by hand, `teach` and
  `drop`, with a `show` after each. A separate model judged what each edit did or that it was refused,
  the words and line numbers of every flag, every capital and mark, the paraphrases, the phrase put
  in by a `drop`, the number of hinges after `again`, each `undo` and the exit code. It agreed
  throughout.
- About 70 awkward statements, set against each rule in NOTES.md on reading one. Phrases taught and
  dropped with other capitals, curls, dashes and scripts, and a phrase taught as the wrong kind.
- A real terminal, with Ctrl-C, Ctrl-D in mid-line and an arrow key. Arguments, and a closed input.
- With 50 statements, 100 of `undo` after 100 of `again` or 500 edits. Also 500 phrases taught to 500
  statements, 1,000 denials in a row, and statements with 200,000 accents or stops. Each took under
  1 s, and a 39 MB statement took 9 s.

## 2027-01-09, at 8a40a6f
No bug was found. The gaps below were all seen in the built program.

### For the owner to decide
README.md, NOTES.md or the ticket allows each of these, but a writer could be hurt. Worst first.

1. **`replace` misses a name that ends with a stop, where it ends a statement.** NOTES.md names this
   gap for "apples.", but it also hits "Mrs. B." and "6 a.m.", where the stop is part of the word.

       down Mrs. B. steals my apples
       up I would miss Mrs. B.
       replace Mrs. B. with Miss Lee

   The reply is "Replaced in 1 line.", with no warning, and line 3 still reads "I would miss
   Mrs. B.", which is OLD exactly as typed and as printed. A writer would expect both lines to
   change, by rule 14. With only the second statement, the reply is "No statement says that."
   `replace Mrs. B with Miss Lee` in its place is refused as two sentences, so it takes both
   commands, in that order. Should an OLD that ends with a stop be found at a statement's end?
2. **A reading can end on a connective that's inside a statement.** After `both she sings, and then`,
   both poems end "She sings, and then.", with no flag and exit code 0. "she sings, but so" is taken
   too, and so are a final "until", "while" and "and also". SPEC.md says that neither reading ends
   on a dangling connective. Should more words be refused, or be warned of?
3. **A denial can reach only half of a statement.** With `down she sings — I weep` and `up she is
   kind`, the admirer says "You will never hear me say / she sings — I weep.", with no flag, though
   she can be heard as weeping. "she mows at 6 a.m. she is loud" is taken too. Should these be
   refused, or be warned of?
4. **`replace` changes contractions.** After `down I don't trust Don` and `replace Don with Ron`, the
   line is "I Ron't trust Ron". That follows the ticket's rule for "cat's". Should "n't" be spared?
5. **A name that's also a common word loses its capital.** After `replace Ann with An Nguyen`, a poem
   read "It is untrue that / an Nguyen is dull." That's the usual tidying. Should NEW be spared it?

### What was tried
- 1,500 random sessions of 60 commands through the built program, with every kind of change. A
  separate model that saw only the output judged the mirrored lines, the statements kept, the number
  of flags, each `replace` and its count, each `undo`, and that a refusal changes nothing. It agreed
  throughout. The 27 cases in examples.jsonl and ticket.jsonl print what they should.
- `replace` with accents, curls, Greek, Turkish, emoji, abbreviations, a second "with", an escape
  code, and a NEW that spoils a statement.
- Odd line numbers, a byte-order mark, CR LF, bad UTF-8, a NUL, no final newline, a folder as input,
  a full disk as output, statements that look like commands, and the program piped into itself.
- Statements of 400 KB or more, 3,000 statements, and a statement doubled 20 times by `replace`:
  each took under 2 s. Only a long history was slow. With 100 statements, 200 of `replace` and then
  200 of `undo` took 75 s in all, which is under 0.4 s for each `undo` on average.
