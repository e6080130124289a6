# Both Sides of the Hedge

A partner for writing a reversible poem, which complains about a neighbor when it's read downward
and praises her when it's read upward. You give it plain statements and say who believes each. It
orders them, joins them with denials, hedges and connectives, prints both poems, and paraphrases
what each speaker has said.

## Running it
Build it with `stet release -o out/hedge`. Then run `out/hedge` and type, or give it lines:

    out/hedge <<'END'
    down She steals my apples.
    up She is kind.
    down Her dog digs up my roses.
    up I would miss her.
    both We share a hedge.
    END

It prints these two poems, one after the other:

    She steals my apples.           We share a hedge.
    You will never hear me say      It is true that
    she is kind.                    I would miss her.
    Between you and me,             It is untrue that
    her dog digs up my roses.       her dog digs up my roses.
    It is untrue that               Between you and me,
    I would miss her.               she is kind.
    It is true that                 You will never hear me say
    we share a hedge.               she steals my apples.

| Type | To |
|-|-|
| `down`, `up`, `both` or `neither`, and a statement | add it, and say which readings believe it |
| `show` | see both poems with line numbers, and the paraphrases |
| `insert N PHRASE`, `delete N`, `move N M`, `swap N M`, `reword N WORDS` | edit by hand |
| `replace OLD with NEW` | change a word or a name in every statement that has it |
| `mend` | have the partner repair whatever is flagged |
| `again` | have it start over from the same statements |
| `teach KIND PHRASE` | give it a phrase of your own |
| `drop PHRASE` | take a phrase out of the phrasebook, and out of the poem |
| `undo` | take back the last change |
| `phrases`, `help` | list the phrases that it knows, or the commands |
| `quit`, or the end of the input | print a clean copy, and stop |

The reply to a statement ends with the words that went in, as they'd stand in the middle of a
sentence. So you can see if a first word was taken for the side, as in `Both of her dogs bark`:

    Added at line 1 (affirmed downward, affirmed upward): of her dogs bark

It also shows when a first word has kept its capital, in case it's a name, as in "It is untrue
that / Children love her". Type such a word in lower case to avoid that.

An edit that breaks a reading is made, and flagged. If you type `insert 10 but` after those five
statements, the reply ends with:

    ! Read downward, the poem is left dangling at line 10: "but".

A denial between a complaint and some praise serves them both. A statement with no such partner
gets a *hinge*, which denies in only one direction: "I will not / pretend / she is kind" one way,
and "Pretend? / I will not." the other.

### Replacing a word or a name
    replace mrs. patel with Miss Lee
    replace dog with goat

OLD is found in any capitals, but only as whole words, so "cat" is found in "cat's" and not in
"catches". Each statement is searched as though it ended with one full stop, so "Mrs. B." and
"6 a.m." are found at its end too. Phrases are left alone, even your own. NEW goes in as you typed
it, so leave off a final full stop. Nothing else is adjusted: "a dog" can become "a owl".

If any statement would stop being plain, match a phrase or repeat another, none is changed, and the
reply says where:

    I can't change line 3. That ends on a connective, so a reading could be left dangling.
    Lines 1 and 5 would say the same thing.

### Your own phrases
KIND is denial, doubt, hedge, assurance, connective, contrast, refusal or pretense, and `phrases`
shows what each does. End a phrase with a comma or a colon to have that printed after it:

    teach denial pigs will fly before I say
    teach connective and mind you,
    drop kid myself

You can then `insert` your phrase or `reword` to it, and the partner uses yours before its own.
Teaching leaves the poem as it is, so type `again` to have it rewritten with them. `drop` takes any
phrase but the last of its kind, and each line that had it gets another of that kind.

A phrase, like a statement, can keep its first capital in mid-sentence, as in "The truth is / Pigs
will fly before I say", unless you type it in lower case. It's given one where it begins a sentence,
and that includes a refusal that answers a question: "Fool myself? / You can't make me."

The partner can't know what your phrase means, so it trusts the kind. If you teach "I swear" as a
denial, it's used and paraphrased as a denial, and nothing is flagged. Nor does it look for your
phrases inside a statement: "and mind you" is then refused, but "she sings, and mind you" is taken.

### Guesses about your words
These go by spelling alone, wherever you add, `reword`, `replace` or `teach`.

- **A grade keeps its minus.** Final punctuation is dropped, but a single hyphen stays if it's
  joined to a last word of one letter, in either case, with a space before it: "Her pie gets an A-."
  It still goes from "a C--", "a C -", "an AA-" and "a B/C-", as does a dash, in "an A–". And it
  stays where it's no minus, as in "so do I-".
- **`replace` leaves "n't" whole.** An apostrophe between an "n" and a "t" counts as a letter, so
  "Don" is found in "Don's" and not in "don't". No other contraction is spared: "I" is found in
  "I'm", and "we" in "we'll". And `replace does with did` leaves "doesn't" as it is.
- **A first word that looks like a name stays as you typed it.** That's so if a digit, "&", "/", "+"
  or a single hyphen comes straight after its opening letters, as in "A1", "A&E", "A/C", "A+",
  "An-Mei" and "i9". "No-one" keeps its capital too, so type it in lower case. Other names that
  begin with a common word still lose theirs, as "An Nguyen" and "A & E" do. Any of them gets a
  capital where it begins a sentence, so "i9" is then "I9".

### Ending
Nothing is saved. It exits with 1 if the poem is still flagged at the end, and with 2 if it's given
an argument or can't read its input.

## What's proved
A poem is *sound* if each statement is affirmed or denied in each direction as you asked, and both
readings end at the end of a sentence. All of the rules below share three limits:

- They start once a command has been read and tidied, and run to the reply that's printed. A line
  can be refused before that, as a question is.
- They take a poem to mean what the small grammar in src/grammar.stet says that it means.
- They don't look inside a statement. So a poem that ends "she sings, and then" counts as sound.

These are proved:

- The two printed poems have the same lines in opposite order, apart from one capital and a final
  mark on each. That holds in the clean copy and in the draft, where each line has its own number.
  They're the poem as it stands, after `show`, `quit`, an edit, `replace`, `mend`, `again`, `undo`
  or a `drop` that changes a line.
- A line is chosen for a capital just if it begins a reading, or follows a statement, a full stop or
  a question mark, whatever phrases you've taught. The one exception is in a broken poem, where a
  line that follows a question is chosen only if it's a refusal. That the printed page has those
  capitals, and adds no others, is only tested.
- Adding a statement keeps a sound poem sound. Even in a broken poem, the new statement is right in
  both readings. `mend` makes any poem sound, and so does `again` if there's a statement.
- The reply to a statement that's taken gives its line number and its sides, and ends with exactly
  the words that the poem has at that line.
- In a sound poem, the last line of a reading is never one of the connectives, denials or hedges in
  the phrasebook.
- Adding, `mend` and `again` lose no statement and make none up, except that a statement that's
  said again replaces itself. Adding and `mend` keep the others in order, and `mend` keeps every run
  of phrases that works.
- A plain statement is refused only if it's in the phrasebook, `mend` only if the poem is sound, and
  `again` only if there are no statements.
- No statement is ever in the poem twice, whatever its capitals and whether its apostrophes (' ‘ ’)
  and quotation marks (" “ ”) are straight or curly, even after an edit or an `undo`. One that's
  said again takes the latest typing. Any other difference that's left after tidying makes two
  statements, as in "cat's" and "cats'", "we're" and "were", or "Weiß" and "WEISS".
- `replace` searches each statement with one full stop after it, and changes every one in which OLD
  is found, or else changes nothing. It's refused just if OLD isn't found, or a statement would stop
  being plain, match a phrase or repeat another. It never changes a phrase, any other statement,
  where a line is, who believes it, or whether the poem is sound. Finding OLD, putting NEW in and
  tidying the result are only tested.
- A phrase of yours affirms, denies, hedges and dangles just as a stock phrase of its kind does, in
  both readings.
- `teach` adds one phrase and leaves the poem alone. It's refused just if a phrase or a statement
  matches it.
- `drop` removes one phrase, gives each line that had it another of its kind, and changes no other
  line. It's refused just if the phrase isn't found or is the last of its kind. It never changes
  what a speaker has said, or whether the poem is sound, even in a broken poem.
- Every phrase in the poem is in the phrasebook, and no statement matches one that is, even after
  an edit or an `undo`. The phrasebook always has a phrase of each kind.
- The reply to every command that's obeyed has a flag if, and only if, the poem isn't sound. That
  each fault gets a flag of its own is only tested.
- A line that's refused changes nothing.
- Each paraphrase has one sentence for each statement, and no others. It says whether the speaker is
  sure, suspects, doubts, denies or makes no sense, going by the phrases alone, even in a broken
  poem. A speaker who makes sense is tentative just if a hedge or a doubt leads into the statement.
- `undo` puts back the poem and the phrasebook from before the last change, and so on back to the
  start.
- Every reply is printed whole, with its flags.

The proofs are about calls that return, so they don't rule out a crash or running out of memory.
`undo` replays the earlier changes, and checks at run time that each one works again.

## What's only tested
- That the grammar, and the role of each stock phrase, match the English. A
  separate model of a listener, who sees only the printed text, judges every stock phrase, every
  pair of them, and random sessions that use every kind of change.
- Reading commands and statements, which includes who believes a statement, and storing it the same
  way however its accents are typed, and whatever invisible characters are pasted with it.
- The three guesses about your words, and that tidying what's already tidy changes nothing.
- Reading and tidying a phrase, and which words match it: capitals and the punctuation around words
  are ignored, and straight and curly apostrophes are one. The proofs take that matching as given.
- Where OLD is found in a statement and how NEW goes in, which is compared with a slow search that
  tries each place in turn. The proofs take those, and the tidying, as given. The count in the reply
  to a `replace`, and the reason that it gives for a refusal, are only tested too.
- That the partner prefers your unused phrases, in writing and after a `drop`, and adds no contrast.
  A model of the phrasebook judges that, and the list from `phrases`, in random sessions.
- That a statement is one sentence, however an ellipsis in it is spaced, and that it isn't a
  question, and doesn't begin or end with a connective.
- That an edit by hand does just what it says, and which edits are refused.
- That a line that's chosen for a capital has it on its first letter, which is tried for every
  letter that has one, and that the printed pages have those capitals and no others.
- Which mark a line gets, the order of a paraphrase's sentences, the wording and line numbers of
  flags and of remarks such as "Both readings hold", and the exit code.
- That the end of the input prints a clean copy, as `quit` does.
- That `again` uses as few hinges as it can. Adding keeps the other statements in order, so it may
  need more once you've edited the poem or changed who believes something.

The program doesn't understand your statements. It refuses the common ways of not being plain, such
as a question mark or a final "and", but it can't always tell that one is half a sentence or two
sentences, or that it contradicts another. NOTES.md has examples.

A final "so" or "yet" is refused if a comma, a dash or the word "and" comes just before it. A hyphen
inside a word is no dash. The program guesses no further. So "I told her so" and "she is a
so-and-so" are taken, but so are "she sings so" and "she sings, but so", with no flag. And "she
calls me so and so" is refused, unless you type its hyphens.
