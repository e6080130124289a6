# Reviews

## 2027-01-09, at 8a40a6f
No bug was found. The gaps below were all seen in the built program.

### For the owner to decide
README.md, NOTES.md or the ticket allows each of these, but a writer could be hurt. Worst first.

1. **`replace` misses a name that ends with a stop, where it ends a statement.** NOTES.md names this
   gap for "apples.", but it also hits "Mrs. B." and "6 a.m.", where the stop is part of the word.

       down Mrs. B. steals my apples
       up I would miss Mrs. B.
       replace Mrs. B. with Miss Lee

   The reply is "Replaced in 1 line.", with no warning, and line 3 still reads "I would miss
   Mrs. B.", which is OLD exactly as typed and as printed. A writer would expect both lines to
   change, by rule 14. With only the second statement, the reply is "No statement says that."
   `replace Mrs. B with Miss Lee` in its place is refused as two sentences, so it takes both
   commands, in that order. Should an OLD that ends with a stop be found at a statement's end?
2. **A reading can end on a connective that's inside a statement.** After `both she sings, and then`,
   both poems end "She sings, and then.", with no flag and exit code 0. "she sings, but so" is taken
   too, and so are a final "until", "while" and "and also". SPEC.md says that neither reading ends
   on a dangling connective. Should more words be refused, or be warned of?
3. **A denial can reach only half of a statement.** With `down she sings — I weep` and `up she is
   kind`, the admirer says "You will never hear me say / she sings — I weep.", with no flag, though
   she can be heard as weeping. "she mows at 6 a.m. she is loud" is taken too. Should these be
   refused, or be warned of?
4. **`replace` changes contractions.** After `down I don't trust Don` and `replace Don with Ron`, the
   line is "I Ron't trust Ron". That follows the ticket's rule for "cat's". Should "n't" be spared?
5. **A name that's also a common word loses its capital.** After `replace Ann with An Nguyen`, a poem
   read "It is untrue that / an Nguyen is dull." That's the usual tidying. Should NEW be spared it?

### What was tried
- 1,500 random sessions of 60 commands through the built program, with every kind of change. A
  separate model that saw only the output judged the mirrored lines, the statements kept, the number
  of flags, each `replace` and its count, each `undo`, and that a refusal changes nothing. It agreed
  throughout. The 27 cases in examples.jsonl and ticket.jsonl print what they should.
- `replace` with accents, curls, Greek, Turkish, emoji, abbreviations, a second "with", an escape
  code, and a NEW that spoils a statement.
- Odd line numbers, a byte-order mark, CR LF, bad UTF-8, a NUL, no final newline, a folder as input,
  a full disk as output, statements that look like commands, and the program piped into itself.
- Statements of 400 KB or more, 3,000 statements, and a statement doubled 20 times by `replace`:
  each took under 2 s. Only a long history was slow. With 100 statements, 200 of `replace` and then
  200 of `undo` took 75 s in all, which is under 0.4 s for each `undo` on average.
