# josa

josa replaces names in Korean documents, and corrects the particles (조사) that are attached to them.

A particle's form depends on the sound before it. If 회관 is renamed 센터, a plain search and replace
turns 회관은 into 센터은, which is wrong, and josa writes 센터는. It also leaves a name alone inside a
longer word, prefers the longest listed name, and never guesses how a digit or a Latin word is read.
It was written for a cooperative that renames its committees and buildings. Documents are plain text
or Markdown, in UTF-8.

## Running it
Build the program, and try it on the example, from the top of this project:

    $ stet build -o tmp/josa

    $ cat example/notice.txt
    운영위원회는 「한빛 회관」으로 옮깁니다.
    별관과 공방은 한빛은행 옆에 있습니다.

    $ cp example/notice.txt tmp/notice.txt
    $ tmp/josa --names example/names.csv --particles tables/particles.csv \
        --readings example/readings.csv tmp/notice.txt
    tmp/notice.txt:2:9: note: "한빛" isn't renamed inside "한빛은행"
    tmp/notice.txt:1:1: 운영위원회 → 주민운영단, 는 → 은
    tmp/notice.txt:1:9: 한빛 회관 → 누리홀, 으로 → 로
    tmp/notice.txt:2:1: 별관 → 타워3
    tmp/notice.txt:2:5: 공방 → 청년HUB, 은 → 는

    $ cat tmp/notice.txt
    주민운영단은 「누리홀」로 옮깁니다.
    타워3과 청년HUB는 한빛은행 옆에 있습니다.

The documents that you name are **edited in place**, and each change is listed with its line and
column. Add `--dry-run` to see that list without changing anything. If you name no document, josa
reads standard input and prints the revised text.

Each document is saved whole, one after another. If one row's new name is or contains another's old
name, as in a swap, don't run josa again on a document that it has already changed.

| Exit code | Meaning |
|-|-|
| 0 | The run finished. There may still be notes to read. |
| 1 | A reading is unknown. Each place is reported, and nothing was written. |
| 2 | An option, a table or a document was refused, and nothing was written. A document is refused if it's unreadable, is named twice or is one of the tables. |
| 3 | A document couldn't be saved (the others were), or output was lost. If a failed save changed its document all the same, the run says so and lists the changes. |

## The three tables
Each table is a CSV file with a header. Other columns are ignored, so they can hold your remarks.

**`--names`** says what to rename.

    old,new
    기획,전략
    기획과,기획과

To *protect* a word or a phrase from a shorter name, rename it to itself. That's needed where a word
looks just like a name and its particle, as 기획과 (a department) does. A new name that contains its
old one, as 새 회관 does 회관, is protected for you.

**`--particles`** lists every ending that may be attached to a name, even those with only one form.
Start from [tables/particles.csv](tables/particles.csv), which takes a bare 여 for the verb 이어.

    after_consonant,after_vowel,exceptions,followed_by
    은,는,,
    으로,로,ㄹ,는 부터 부터는
    에서,에서,,는

`exceptions` are the final consonants that take the form for a vowel. `followed_by` lists what else
the word may end with, here for 으로는, 으로부터, 으로부터는 and 에서는. If two rows fit, the first wins.

**`--readings`** says how to read a name that doesn't end in Hangul. A reading is only needed where
such a new name comes before a particle with two forms.

    written,reading
    3,삼
    HUB,허브

A reading covers the name's whole last number or word, in the same case, so `3` serves 타워3 and
타워 3, but not 타워13 or MP3. A longer reading, up to the whole name, wins.

## What to do about each note
Notes go to standard error, and point to what josa has left for you to check.

| The note says | What to do |
|-|-|
| unknown reading | Add the new name, or its last word or number, to the readings, and run josa again. Only this one stops a run. |
| isn't renamed inside | If it's an unrelated word, do nothing, or protect it to silence the note. If it's the name and an ending, correct the ending or add it to the particles. To rename the longer word, give it a row. |
| isn't in the particle table | The name was renamed, but the ending after its quote or bracket wasn't recognized. Check that ending by hand. |
| check …, as the mark before it may be read aloud | The name was renamed. Decide whether the particle should follow it or the mark, as in 센터①은, and correct it by hand. |
| may be split here | A line break, extra spaces or asterisks stand inside the name. Join it up and run josa again, or rename it by hand. |
| is spaced differently here | If it's really the name, use `--any-spacing`, or give that spelling a row. Look for this note in a dry run, since a shorter name inside it is still renamed. |
| is ambiguous | This spelling fits rows with different new names. Give it a row of its own. |
| isn't renamed in an address | If the link or the file has been renamed too, change it by hand. |
| is cited as a former name | Do nothing if the text means the old name, as 옛 한빛 회관 does. Otherwise rename it by hand. |

## Limits
Most of these get no note, so look for them yourself.
- A particle is missed in `&lt;회관&gt;은`, `「 회관 」은`, `안내<br>[회관](a.md)은` and
  `‘<b>가자, 회관!</b>’은`. It's also missed in `‘회관’①은`, `회관<sup>1</sup>은` and
  `<b>(회관)</b>은`.
- A particle is wrongly changed in `**회관이**라는`, `회관과/와만은` and `사무소 (운영위원회)가`. The
  label 가 is taken for one in `[강당]가. 일시` and `강당"가"동`.
- A citation or parentheses aren't recognized across a line break.
- A name is renamed in `KT&G`, `[안내](#한빛-회관)`, `회관(최종 수정).hwp`, `회관 안내.hwp`,
  `docs/회관` and `example.org/안내(1)/회관`. After the letter ㅇ as a bullet, `ㅇ한빛 회관은` may be
  half renamed.
- An interrupted run doesn't say which documents it saved.

## Rarer cases
[NOTES.md](NOTES.md) has the finer points of these rules.

### Names that run on or are split
A listed name *runs on* where it starts a word but its last word goes on, as in 한빛 회관인. It's left
whole, and no shorter name within it is renamed. The text can't show whether 한빛 관리소 holds a
listed 한빛 관, so that's left too, even if 한빛 is listed. A row for the whole phrase settles it.

A listed name is also left whole where it's *split*, which means that one of its spaces is written
as several, as a line break, or with asterisks that touch a word, as in `**한빛** 회관`. A quotation's
`>` marks at the start of a line are part of the line break. A blank line, even one with such marks,
separates two names, and so does a list's bullet, a tab or any other mark.

### Names that are cited as former ones
A *cited* name stays as it's written, with its own particle, and needs no reading. A name is cited
where it follows one of these three forms on its line:
- an opening round parenthesis, 구 or 舊, an optional `,`, `.` or `:`, and one space, as in
  `(구 한빛 회관)` and `(구, 한빛 회관)`;
- `(구)` or `(舊)`, with one space or none, as in `(구)한빛 회관`;
- 옛 or 舊 as a word of its own, and one space, as in `옛 한빛 회관`.

The parentheses may be of either width. Opening quotes, brackets and asterisks may stand directly
before the name, as in `옛 「한빛 회관」`. After any other wording the name is renamed, as it is in
`종전의 한빛 회관`, and in `우리 구 한빛 회관`, where 구 is a district.

### Names that are spaced differently
With `--any-spacing`, a name's *variants* are renamed too, by all the same rules:

    $ echo '운영 위원회는 한빛회관으로' | tmp/josa --names example/names.csv \
        --particles tables/particles.csv --any-spacing
    주민운영단은 누리홀로

A variant is a listed or protected name with any mix of these changes:
- A space is dropped beside a Hangul syllable, but not before a word that's an ending in the
  particle table. So 타워3 is a variant of 타워 3, but B1 isn't one of B 1, nor 센터가 of 센터 가.
- A space is added, with two Hangul syllables on each side. So 운영 위원회 is a variant of 운영위원회,
  but 한 빛 isn't one of 한빛.

**Ordinary words may happen to spell a variant.** If 우리동네 is listed, 우리 동네 (our neighborhood)
is renamed too. Text that's listed just as it's written follows its own row, so you can protect it.

A protected name's variants stay as they're written. With the option, a new name is protected if it
is or contains a variant of its own old name. A variant of several rows is protected if they all
are, and renamed if they all have the same new name. Otherwise it's *ambiguous*, and is left whole.

Without the option, a variant that starts a word and is cited or split is still left whole, so a
listed 위원회 stays in `옛 운영 위원회` and `**운영** 위원회`. In any other variant, a shorter name is
renamed.

### Names in addresses
A name in a link, a file's name or an e-mail address is left. It's taken to be in one if the text
around it, out to the nearest space, quote, bracket, comma, `*`, `|` or backtick, has `://` or a
point directly before an ASCII letter, outside the name itself.

To the right of a name, round parentheses of either width don't end that text, so `img/회관(1).png`
and `안내(회관).hwp` are left. But a point or `://` doesn't count inside parentheses that open after
the name, so `회관(안내.hwp)은` is renamed. To the left, a parenthesis does end it, so
`info@example.org(회관)` is renamed.

### Particles after brackets and marks
A particle is found past closing quotes and brackets. ≪ and ≫ count as 《 and 》 do. For particles
and cited names, an ASCII quote or bracket directly after a backslash counts as it would without it,
so Markdown's `\[공방\]은` becomes `\[청년HUB\]는`.

A particle after round parentheses stays with the unchanged word that they're attached to, so
본관(공방)은 becomes 본관(청년HUB)은. If that word ends in a Hangul syllable that the particle
doesn't agree with, as in 본부(공방)은, the particle may follow the name inside.

A circled number (① to ⑳) or a `<…>` that isn't a closing tag may be read aloud. Where one stands
directly between a renamed name and a particle with two forms, the particle stays, with a note.

An ending that's written in both forms, such as 은(는), 을/를 or (으)로, stays and needs no reading.
That includes (이) and the form for a vowel, wherever the form for a consonant begins with 이, as in
(이)였다 and (이)예요.

## What's proved, and what's only tested
A proved rule holds for every input, in any run that doesn't stop with an internal error. A tested
one has been tried on examples, and often on generated documents. The proofs start from the tables
as they were read, and from each line as a row of characters. Lines that a name may be wrapped
across count as one.

### Names
A *word* is a run of Unicode's letters and digits, with their marks, underscores and the signs that
hold a code together, as in 가-2구역, 1,2구역 and 2.5층. A name *stands alone* if it starts a word, and
nothing is joined to its end but an ending from the table that could be the old name's. An ambiguous
variant never stands alone. These rules are proved:
- Every listed name in a line is found.
- Where names that stand alone overlap, one only loses to a winner that's longer, or as long and
  earlier. All the others win, and no two winners overlap.
- Only a winner is renamed. Each gets its new name, or is reported as needing a reading, unless it:
  - is protected or cited,
  - is in an address,
  - lies within a listed name that runs on or was found to be split, or
  - lies within a variant that's cited or was found to be split, without `--any-spacing`.
- A winner counts as cited exactly when it follows one of the three forms. It's then never renamed,
  and no reading is asked for it. If it would otherwise have been renamed or needed a reading, it
  gets the "cited" note, at its start and with its listed name. Nothing else does, but for the cited
  variants below.
- A winner that's in an address gets a note, unless it's protected. So does a name that holds back a
  renaming because it runs on or was found to be split.

Finding the split names, on one line or across several, is only tested. So are the other notes on
names.

### Variants
These rules are proved:
- With `--any-spacing`, every variant in a line is found, and nothing else is taken for one. All
  that's said above of a listed name holds for it. It follows one of the rows that it fits, and is
  protected exactly when they all are.
- A renamed variant differs from its listed name only in its spaces, and the spaces on either side
  of it stay. It's only renamed to a new name that every one of its rows gives.
- With the option, no shorter name is renamed within a variant that starts a word, unless the
  variant has lost to an overlapping name.
- Without the option, no variant is renamed as one. The note that suggests the option goes to just
  those that it would rename or ask a reading for.
- Without the option, no name is renamed within a variant that's cited or was found to be split.
  Each such variant that prevents a renaming gets a "cited" or "split" note at its start.

Finding the split variants is only tested. So is which of its rows a variant follows, and which old
names an "ambiguous" note gives.

### How a name ends
These rules are proved:
- A syllable's final consonant is the one that Unicode composed it from.
- A name's ending comes from the longest reading that applies, or else from its last character if
  that's a Hangul syllable. Otherwise it's unknown.
- A reading applies to a whole name or after a space. It never applies to just the tail of a Hangul
  word, or of a run of ASCII digits and letters.

It's only tested that each name is given this ending when the tables are read, and the rules for
particles rely on that. It's also only tested where else a reading applies, that it looks past a
name's own closing quotes and escapes, and that an old name such as 한빛(주) has an unknown ending
unless it's given a reading.

### Particles
The *marks* here are closing quotes, ¹, †, ※, `~~`, `</b>` and the like, and the backslash before an
ASCII quote or bracket. These rules are proved:
- A particle is only changed if it's in the table and follows a renamed name, with nothing between
  them but marks, closing brackets and text in brackets. It takes the table's form for the new
  name's ending, exceptions included. None is changed for a name whose ending is unknown.
- A particle that follows a renamed name's last letter or digit, directly or past marks, always ends
  up in that form, unless it's written in both forms or is part of another name, whole or split. If
  it has two forms and the ending is unknown, that's reported.
- In 본관(회관)은, the particle agrees with the unchanged word before the round parentheses. No name in
  or before them changes such a particle, if they open and close on one line. Brackets may nest
  inside them, and marks may stand on either side. The word may end in a sign such as %, ㎡ or ㈜, but
  not in a point or a plus.
- A particle that's joined to a cited name's last letter or digit is never changed.

These rules are only tested:
- Spellings such as 은(는), 을/를 and (이)였다 count as both forms.
- A reading is only asked for before a particle with two forms.
- A particle is found past parentheses or square brackets that belong together, and after a name
  that itself ends in a mark.
- Where two names could have the same particle, it goes to the one that NOTES.md says.
- A particle straight after a `>` is left or corrected as it should be, where an earlier name has a
  `<` after it and neither is part of a closing tag, as in `회관<강당>은`.
- An unchanged word keeps its particle past two asides, as in 본관(3층)(회관)은, and a cited name
  keeps its own past a mark or an aside.

### Documents
These rules are proved:
- The revised text is the original with just those names and particles replaced, and every other
  byte kept in its order. That no two replacements overlap is checked on every run, before anything
  is written. That no particle has a space in it is checked when their table is read.
- A document gets a revised text exactly when no reading in it is reported as unknown.
- What's saved to a file is the revision of the text that was read from it. The file is replaced
  whole, after a check that it still has that text, and is never written in any other way. An edit
  that another program makes just after that check can be lost.
- With no documents, a run that succeeds and isn't a dry run prints just the revision of its input.
- No document is replaced in a dry run.
- The step that saves the documents replaces none if any of them needs an unknown reading.

It's only tested that this step is given all the documents together, where a document is cut into
lines, and which bytes each character was read from.

### The rest
Everything else is only tested, including these rules:
- The options and the tables are read as described, and a new name that contains its old one, or a
  variant of it, is protected.
- Every ending in tables/particles.csv agrees with the grammar in src/grammar.tests. An ending
  that's added to the table has to be added there too. No Korean speaker has reviewed either.
- Text is matched however it's stored, and quotes and brackets are told from other characters.
- A notice is revised the same with ≪ ≫ for 《 》, or with its quotes and brackets escaped.
- A document that's named twice or is one of the tables is refused.
- The changes, the notes and the other messages are printed, with the right exit code.
- Each changed document is saved, safely through crashes, disk faults and simultaneous runs.

## Working on the code
`stet test --scripts` runs the tests, and `stet prove` checks the proofs. `sh .ci/run` does both in
full. Start reading at `decide` in src/changes.stet, which takes one line through the middle steps
below and states most of the proved rules.

| Step | Modules in src/ |
|-|-|
| Read the options and the tables | main, sheet, names, particles, readings, hangul |
| Read a line's characters | line, words, punctuation, escapes, tags |
| Find the names | mentions, variants, splits, overlaps, lexicon, unspaced |
| Choose which to rename | choices, holders, citations, addresses |
| Correct their particles | corrections, sites, site_terms |
| Make the notes, and write the results | notes, outcomes, document, report |

A module's own tests are beside it. src/examples/ revises short texts, with a file for each topic,
and src/models/ compares the program with slow, plain models. The scripts in test/ run the built
program.
