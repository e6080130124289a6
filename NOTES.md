# Notes

## Open questions
- Should an edit that breaks the poem be refused? The spec says "flagged", so the edit is made, and
  the flag stays until the poem is right again. Some changes take two edits.
- Does a hedged statement count as affirmed? Here "I suspect" affirms and "I doubt that" denies,
  and the paraphrase shows that the speaker was tentative.

## Rules that must always hold
1. The two poems have exactly the same lines in opposite order, apart from capitals and punctuation.
2. When the partner writes, each of my statements is affirmed or denied in each direction as I asked.
3. When the partner writes, neither reading ends on a dangling connective.
4. If an edit of mine breaks rule 2 or 3, I'm told. If the poem is sound, nothing is flagged.
5. The partner never loses or repeats a statement of mine, and never makes one up.
6. The paraphrase says what the poem really asserts, even when that isn't what I asked for.
