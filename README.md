# Both Sides of the Hedge

This terminal program helps you write a reversible poem, which complains about a neighbor when it's
read downward and praises her when it's read upward. Both readings have the same lines. The meaning
changes because a line such as "it is untrue that" comes before a different statement in each.

You give it plain statements, and say who believes each one. The program is your partner. It orders
the statements, joins them with denials, hedges and connectives, prints both poems, and paraphrases
what each speaker has said.

## Writing a poem
Build the program with `stet release -o out/hedge`. Then run `out/hedge`, and type one statement on
each line. Begin with `down` if only the complainer believes it, with `up` if only the admirer does,
or else with `both` or `neither`. You can also give it all the lines at once:

```sh
out/hedge <<'END'
down She steals my apples.
up She is kind.
down Her dog digs up my roses.
up I would miss her.
both We share a hedge.
END
```

It replies to each line, and at the end it prints the two poems and the two paraphrases:

```text
Both Sides of the Hedge
Give me a complaint ("down she steals my apples") and some praise ("up she is kind").
Then type show, or help for more.
Added at line 1 (affirmed downward, denied upward): she steals my apples
Added at line 3 (denied downward, affirmed upward): she is kind
Added at line 5 (affirmed downward, denied upward): her dog digs up my roses
Added at line 7 (denied downward, affirmed upward): I would miss her
Added at line 9 (affirmed downward, affirmed upward): we share a hedge

Read downward, by the complainer:
  She steals my apples.
  You will never hear me say
  she is kind.
  Between you and me,
  her dog digs up my roses.
  It is untrue that
  I would miss her.
  It is true that
  we share a hedge.

Read upward, by the admirer:
  We share a hedge.
  It is true that
  I would miss her.
  It is untrue that
  her dog digs up my roses.
  Between you and me,
  she is kind.
  You will never hear me say
  she steals my apples.

What the complainer has said:
  I'm sure that she steals my apples.
  I'm sure that her dog digs up my roses.
  I'm sure that we share a hedge.
  I deny that she is kind.
  I deny that I would miss her.

What the admirer has said:
  I'm sure that we share a hedge.
  I'm sure that I would miss her.
  I'm sure that she is kind.
  I deny that her dog digs up my roses.
  I deny that she steals my apples.
```

The reply to a statement ends with the words that went in, as they'd stand in the middle of a
sentence. A statement has to be *plain*, which means that it's one sentence, isn't a question, and
doesn't begin or end with a connective such as "and". If a line is refused, the reply says why.

The poem flows best with as many complaints as praises, since one denial between them serves both.
A statement with nothing to pair it with gets a *hinge*, which denies in only one direction. It
reads "I will not / pretend / she is kind" one way, and "Pretend? / I will not." the other.

| Type | To |
|-|-|
| `down`, `up`, `both` or `neither`, and a statement | add it, and say which readings believe it |
| `show` | see both poems with line numbers, and the paraphrases |
| `insert N PHRASE`, `delete N`, `move N M`, `swap N M`, `reword N WORDS` | edit by hand |
| `replace OLD with NEW` | change a word or a name in every statement that has it |
| `mend` | have the partner repair whatever is flagged |
| `again` | have it start over from the same statements |
| `teach KIND PHRASE` | give it a phrase of your own |
| `drop PHRASE` | take a phrase out of the phrasebook, and out of the poem |
| `undo` | take back the last change |
| `phrases`, `help` | list the phrases that it knows, or the commands |
| `quit`, or the end of the input | print a clean copy, and stop |

### Editing by hand
Line numbers count from the top in both readings. An edit that breaks a reading is still made, since
some changes take two edits, and it's flagged until the poem is right again. If you type
`insert 10 but` after the five statements above, the reply ends with this flag:

    ! Read downward, the poem is left dangling at line 10: "but".

You can then edit on, `undo` it, or have the partner `mend` it.

### Replacing a word or a name
These two commands change a name and a word all through the poem:

    replace mrs. patel with Miss Lee
    replace dog with goat

OLD is found in any capitals, but only as whole words, so "cat" is found in "cat's" and not in
"catches". Phrases are left alone, even your own. NEW goes in as you typed it, so leave off a final
full stop. If any statement would stop being plain, match a phrase or repeat another, none is
changed, and the reply says where, as these two do:

    I can't change line 3. That ends on a connective, so a reading could be left dangling.
    Lines 1 and 5 would say the same thing.

### Using your own phrases
The lines between your statements come from the partner's *phrasebook*, which you can change:

    teach denial pigs will fly before I say
    teach connective and mind you,
    drop kid myself

KIND is denial, doubt, hedge, assurance, connective, contrast, refusal or pretense, and `phrases`
shows what each does. End a phrase with a comma or a colon to have that printed after it in the
middle of a sentence. You can then `insert` your phrase or `reword` to it, and the partner uses
yours before its own. Teaching leaves the poem as it is, so type `again` to have it rewritten with
them. `drop` takes any phrase but the last of its kind, and each line that had it gets another of
that kind.

### Finishing
Nothing is saved, so finish with `quit` or Ctrl-D, and keep the clean copy. Ctrl-C prints no clean
copy.

The program exits with 0 if the poem has no flags at the end, and with 1 if it has some. A line that
was refused doesn't affect that. `--help` or `-h` prints the usage and exits with 0. The program
takes no file name or other option, and exits with 2 if it's given one or can't read its input.

## What's proved
The compiler proves the rules in this section for every poem, within the four limits at its end. A
poem is *sound* if each statement is affirmed or denied in each direction as you asked, and both
readings end at the end of a sentence.

These rules are about the partner's writing:

- Adding a statement keeps a sound poem sound. Even in a broken poem, the new statement is right in
  both readings. `mend` makes any poem sound, and so does `again` if there's a statement.
- In a sound poem, the last line of a reading is never one of the connectives, denials or hedges in
  the phrasebook.
- Adding, `mend` and `again` lose no statement and make none up, except that a statement that's
  said again replaces itself. Adding and `mend` keep the others in order, and `mend` keeps every run
  of phrases that works.
- No statement is ever in the poem twice, whatever its capitals and whether its apostrophes (' ‘ ’)
  and quotation marks (" “ ”) are straight or curly, even after an edit or an `undo`. One that's
  said again takes the latest typing. Any other difference that's left after tidying makes two
  statements, as in "cat's" and "cats'", "we're" and "were", or "Weiß" and "WEISS".
- A plain statement is refused only if it's in the phrasebook, `mend` only if the poem is sound, and
  `again` only if there are no statements.

These are about what's printed:

- The two printed poems have the same lines in opposite order, apart from one capital and a final
  mark on each. That holds in the clean copy and in the draft, where each line has its own number.
  They're the poem as it stands, after `show`, `quit`, an edit, `replace`, `mend`, `again`, `undo`
  or a `drop` that changes a line.
- The reply to every command that's obeyed has a flag if, and only if, the poem isn't sound. Every
  reply is printed whole, with its flags.
- Each paraphrase has one sentence for each statement, and no others. It says whether the speaker is
  sure, suspects, doubts, denies or makes no sense, going by the phrases alone, even in a broken
  poem. A speaker who makes sense is tentative just if a hedge or a doubt leads into the statement.
- The reply to a statement that's taken gives its line number and its sides, and ends with exactly
  the words that the poem has at that line.
- A line is chosen for a capital just if it begins a reading, or follows a statement, a full stop or
  a question mark, whatever phrases you've taught. The one exception is in a broken poem, where a
  line that follows a question is chosen only if it's a refusal. That the printed page has those
  capitals, and adds no others, is only tested.

These are about your changes:

- A line that's refused changes nothing.
- `undo` puts back the poem and the phrasebook from before the last change, and so on back to the
  start.
- `replace` searches each statement with one full stop after it, and changes every one in which OLD
  is found, or else changes nothing. It's refused just if OLD isn't found, or a statement would stop
  being plain, match a phrase or repeat another. It never changes a phrase, any other statement,
  where a line is, who believes it, or whether the poem is sound. Finding OLD, putting NEW in and
  tidying the result are only tested.
- A phrase of yours affirms, denies, hedges and dangles just as a stock phrase of its kind does, in
  both readings.
- `teach` adds one phrase and leaves the poem alone. It's refused just if a phrase or a statement
  matches it.
- `drop` removes one phrase, gives each line that had it another of its kind, and changes no other
  line. It's refused just if the phrase isn't found or is the last of its kind. It never changes
  what a speaker has said, or whether the poem is sound, even in a broken poem.
- Every phrase in the poem is in the phrasebook, and no statement matches one that is, even after
  an edit or an `undo`. The phrasebook always has a phrase of each kind.

All of those proofs share four limits:

- They start once a command has been read and tidied, and run to the reply that's printed. A line
  can be refused before that, as a question is.
- They take a poem to mean what the small grammar in src/grammar.stet says that it means.
- They don't look inside a statement. So a poem that ends "she sings, and then" counts as sound.
- They're about calls that return, so they don't rule out a crash or running out of memory. `undo`
  replays the earlier changes, and checks at run time that each one works again.

## What's only tested
- The grammar, and the role of each stock phrase, match the English. A separate model of a listener,
  who sees only the printed text, judges every stock phrase, every pair of them, and random sessions
  that use every kind of change.
- Commands and statements are read correctly, including who believes a statement. It's stored the
  same way however its accents are typed, and whatever invisible characters are pasted with it.
- A statement that's taken is plain, however an ellipsis in it is spaced, within the limits below.
- The guesses about grades, "n't" and first words are as described below, and tidying what's already
  tidy changes nothing.
- A phrase is read, tidied and matched as NOTES.md says. The proofs take that matching as given.
- OLD is found, and NEW goes in, just as in a slow search that tries each place in turn. The proofs
  take those, and the tidying, as given. The reply to a `replace` has the right count, or the right
  reason for a refusal.
- The partner prefers your unused phrases, in writing and after a `drop`, and adds no contrast. A
  model of the phrasebook judges that, and the list from `phrases`, in random sessions.
- An edit by hand does just what it says, or is refused when it should be.
- A line that's chosen for a capital has it on its first letter, which is tried for every letter
  that has one. The printed pages have those capitals and no others.
- Each line gets the right mark, and a paraphrase has its sentences in the right order.
- Each fault gets a flag of its own. Flags, and remarks such as "Both readings hold", have the right
  wording and line numbers.
- The end of the input prints a clean copy, as `quit` does, and the exit code is right.
- `again` uses as few hinges as it can. Adding keeps the other statements in order, so it may need
  more once you've edited the poem or changed who believes something.

## Limits
The program doesn't understand your words. It goes by their punctuation and some short lists of
words, wherever you add, `reword`, `replace` or `teach`. NOTES.md has the exact rules.

### Whether a statement is plain
It can't always tell that a statement is half a sentence, two sentences or a question, or that it
contradicts another. These are taken with no flag, though a reading may then dangle, or a denial
reach only half:

- It takes "she sings so", "she sings, but so" and "she sings, and then" as finished.
- It sees no second half in "she is loud, but she is kind", "she sings — I weep",
  "she sings.Ann weeps" or "she mows at 6 a.m. she is loud".
- It assumes that a name follows a title. So "Dr. He's dog barks" is rightly taken, but so is
  "I live on Elm Dr. She parks on my lawn".
- It doesn't see a question in "is she kind" or "\*is she kind?\*". Only English stops count, so
  "？" and "。" don't.

These are refused, though they're plain:

- It refuses "she is anything but" and "Yet another cat is hers" for their connectives. It refuses
  "she calls me so and so" too, unless you type its hyphens.
- It refuses "Sgt. Pepper is her dog" and "she went to the U.S. A&E" as two sentences. It does the
  same with "at 6 a.m. I hear her", unless that has a comma.

### First words and capitals
- A first word is taken for the side if it can be, so `Both of her dogs bark` adds "of her dogs
  bark". Only the reply shows that.
- The first word of a statement or a phrase keeps its capital in case it's a name, unless it's a
  common word such as "She" or "The". So you may get "It is untrue that / Children love her", or
  "The truth is / Pigs will fly before I say". Type such a word in lower case to avoid that.
- A first word stays as you typed it if a digit, "&", "/", "+" or a single hyphen comes straight
  after its opening letters, as in "A1", "A&E", "A/C", "A+", "An-Mei" and "i9". "No-one" keeps its
  capital too, so type it in lower case. Other names that begin with a common word still lose
  theirs, as "An Nguyen" and "A & E" do. Any of them gets a capital where it begins a sentence, so
  "i9" is then "I9".
- A sentence that opens with a mark and then a space, as "... you can't make me" and "« non »" do,
  gets no capital, even as a reading's first line. A letter whose capital would be two letters, such
  as "ß" or "ﬁ", is left as it is.

### Final marks and emoji
- Final punctuation is dropped, though a rare hyphen or dash such as "―" isn't.
- A grade keeps its minus, as in "Her pie gets an A-." That's a single hyphen that's joined to a
  last word of one letter, in either case, with a space before the word. It still goes from "a C--",
  "a C -", "an AA-" and "a B/C-", as does a dash, in "an A–". And it stays where it's no minus, as
  in "so do I-".
- An emoji that's also a punctuation mark or a mathematical sign, such as "‼", "#" or "↔", loses the
  invisible selector that draws it.

### What `replace` finds
- Each statement is searched as though it ended with one full stop, whatever it was typed or printed
  with. So "Mrs. B.", "6 a.m." and "apples." are found at its end, but "apples!" and "apples..."
  aren't.
- An apostrophe between an "n" and a "t" counts as a letter, so "Don" is found in "Don's" and not in
  "don't", and `replace does with did` leaves "doesn't" as it is. No other contraction is spared, so
  "I" is found in "I'm", and "we" in "we'll".
- The words around NEW aren't adjusted, so "a dog" can become "a owl".

### What your phrases mean
The partner can't know what your phrase means, so it trusts the kind. If you teach "I swear" as a
denial, it's used and paraphrased as a denial, and nothing is flagged. Nor does it look for your
phrases inside a statement. Once you've taught "and mind you", that's refused as a statement, but
"she sings, and mind you" is taken.
