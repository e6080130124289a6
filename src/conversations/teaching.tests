// Teaching and dropping phrases.
import server/scenarios
import ./transcripts {
  Page, added, adds, agreed, apples, disputed, draft, expect_conversation, flagged, holds,
  is_a_phrase, kind, pigs, says_apples, says_kind, teaches, undenied, witch, with_flags,
}

test "teach says why it refuses a phrase, and a statement can't be one that it took"
    with scenarios {
  usage = "Write that as: teach KIND PHRASE"
  expect_conversation(
    [
      ("teach", usage),
      ("teach insult she would say", usage),
      ("teach denial ...", usage),
      ("teach denial No. I will never say", transcripts.several_sentences),
      ("teach hedge I DOUBT THAT", "I have that one already (doubt)."),
      adds(1, :both, "she sings"),
      ("teach assurance She sings!", "Line 1 already says that."),
      teaches("assurance", "I swear"),
      ("down I swear!", is_a_phrase),
      ("reword 1 i swear", is_a_phrase),
      ("drop besides", "Dropped (connective): besides"),
      ("both Besides, she hums", transcripts.leans_back),
    ],
    agreed(["she sings"]),
  )
}

test "a statement that's a phrase of mine is told so, whatever else is wrong with it"
    with scenarios {
  expect_conversation(
    [
      teaches("connective", "and mind you,"),
      teaches("pretense", "fool myself"),
      ("both and mind you", is_a_phrase),
      ("down Fool myself?", is_a_phrase),
      adds(1, :both, "she sings"),
      ("reword 1 And mind you", is_a_phrase),
    ],
    agreed(["she sings"]),
  )
}

test "the partner writes with a denial of mine" with scenarios {
  page = disputed(apples, kind, denial: pigs)
  expect_conversation(
    [teaches("denial", pigs), says_apples, says_kind, ("again", draft("How about this?", page))],
    page,
  )
}

test "a hinge of mine is tidied, and matched with any apostrophe" with scenarios {
  page = witch("Fool myself? / I won't.", "I won't / fool myself")
  expect_conversation(
    [
      ("teach Refusal i won't.", "Learned (refusal): I won't"),
      ("teach pretense fool   myself?", "Learned (pretense): fool myself"),
      ("down She is a witch.", added(1, :down, "she is a witch")),
      ("reword 3 I WON’T!", holds(page)),
      ("teach denial I won’t", "I have that one already (refusal)."),
    ],
    page,
  )
}

test "a connective of mine has its mark, and can dangle" with scenarios {
  page = Page {
    ..agreed(["we share a hedge", "she sings"]),
    downward: "We share a hedge. / And mind you, / she sings. / And mind you...",
    upward: "And mind you, / she sings. / And mind you, / we share a hedge.",
    flags: [`! Read downward, the poem is left dangling at line 4: "and mind you".`],
  }

  expect_conversation(
    [
      teaches("contrast", "then again,"),
      teaches("connective", "and mind you,"),
      adds(1, :both, "we share a hedge"),
      adds(3, :both, "she sings"),
      ("insert 4 And mind you", flagged(page)),
    ],
    page,
    exit_code: 1,
  )
}

test "a drop changes the line that had the phrase, and undo puts it back" with scenarios {
  with_amazed = Page {
    ..disputed(apples, kind, denial: "I'd be amazed if"),
    complainer: "I'm sure that {apples}. / I doubt that {kind}.",
    admirer: "I'm sure that {kind}. / I doubt that {apples}.",
  }

  with_bet = disputed(apples, kind, denial: "I wouldn't bet that")
  unknown = "I don't know what that would do to its neighbors. Type phrases for the ones I know."
  expect_conversation(
    [
      teaches("doubt", "I'd be amazed if"),
      says_apples,
      says_kind,
      teaches("denial", pigs),
      teaches("doubt", "I wouldn't bet that"),
      ("drop i’d be amazed if", draft("Dropped (doubt): I'd be amazed if", with_bet)),
      ("insert 1 I'd be amazed if", unknown),
      ("undo", draft("Undone.", with_amazed)),
    ],
    with_amazed,
  )
}

test "the last pretense is kept until I teach another" with scenarios {
  page = witch("Fool myself? / I won't.", "I won't / fool myself")
  expect_conversation(
    [
      ("drop Kid myself?", "Dropped (pretense): kid myself"),
      ("drop pretend", "Dropped (pretense): pretend"),
      ("drop make believe", "That's my last pretense. Teach me another first."),
      ("drop pretend", "I don't have that phrase."),
      teaches("refusal", "I won't"),
      adds(1, :down, "she is a witch"),
      teaches("pretense", "fool myself"),
      ("drop make believe", draft("Dropped (pretense): make believe", page)),
    ],
    page,
  )
}

test "teach and drop keep the flags, and mend uses a phrase of mine" with scenarios {
  (broken, mended) = (undenied(apples, kind), disputed(apples, kind, denial: pigs))
  expect_conversation(
    [
      says_apples,
      says_kind,
      ("delete 2", flagged(broken)),
      ("teach denial {pigs}", with_flags("Learned (denial): {pigs}", broken)),
      ("drop yet", with_flags("Dropped (contrast): yet", broken)),
      ("mend", draft("Mended. Both readings hold.", mended)),
    ],
    mended,
  )
}

test "the list of phrases has mine, and not those that are dropped" with scenarios {
  listing = """
    Denials turn the next statement around. Two of them cancel:
      it is untrue that
      it is a lie that
      I do not believe
      only a fool would say
      you will never hear me say
      it is nonsense to say
      it is a myth that
    Doubts are tentative denials:
      I doubt that
      I hardly think
      it seems unlikely that
    Hedges make the speaker tentative:
      I suspect
      it seems to me
      I have a feeling that
    Assurances change nothing:
      it is true that
      the plain fact is
      it so happens that
      mark my words (yours)
      the truth is (yours)
    Connectives have to begin a sentence, in both readings:
      and
      besides
      what is more
      and another thing
      between you and me
    So do contrasts:
      but
      yet
      all the same
    A hinge denies in only one direction. It's one of these refusals:
      I will not
      I refuse to
      I would rather not
      I see no reason to
    and one of these. "I will not / pretend" denies, and "Pretend? / I will not." doesn't:
      pretend
      make believe
      kid myself
    """
  expect_conversation(
    [
      teaches("assurance", "mark my words:"),
      ("drop the truth is", "Dropped (assurance): the truth is"),
      ("teach assurance The truth is,", "Learned (assurance): the truth is,"),
      ("drop I dare say", "Dropped (hedge): I dare say"),
      teaches("hedge", "rumor has it"),
      ("undo", "Undone."),
      ("drop but", "Dropped (contrast): but"),
      ("undo", "Undone."),
      ("phrases", listing),
    ],
    Page {},
  )
}
