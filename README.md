# josa

Replaces names and terms in Korean documents, and corrects the particles (조사) attached to them.
Documents are plain text or Markdown, in UTF-8.

    $ stet build -o tmp/josa
    $ tmp/josa --names example/names.csv --particles tables/particles.csv \
        --readings example/readings.csv < example/notice.txt

turns the first two lines into the last two:

    운영위원회는 「한빛 회관」으로 옮깁니다.
    별관과 공방은 한빛은행 옆에 있습니다.

    주민운영단은 「누리홀」로 옮깁니다.
    타워3과 청년HUB는 한빛은행 옆에 있습니다.

Documents that are named on the command line are **edited in place**, and their changes are listed.
With `--dry-run` they're only listed:

    $ tmp/josa --names example/names.csv --particles tables/particles.csv \
        --readings example/readings.csv --dry-run example/notice.txt
    example/notice.txt:2:9: note: "한빛" isn't renamed inside "한빛은행"
    example/notice.txt:1:1: 운영위원회 → 주민운영단, 는 → 은
    example/notice.txt:1:9: 한빛 회관 → 누리홀, 으로 → 로
    example/notice.txt:2:1: 별관 → 타워3
    example/notice.txt:2:5: 공방 → 청년HUB, 은 → 는

A particle after round parentheses stays with the unchanged word that they're attached to, so
본관(공방)은 becomes 본관(청년HUB)은. If that word ends in a Hangul syllable that the particle
doesn't agree with, as in 본부(공방)은, the particle may follow the name inside.

≪ and ≫ count as 《 and 》 do. For particles and cited names, an ASCII quote or bracket directly
after a backslash counts as it would without it, and the backslash stays. So Markdown's
`\[공방\]은` becomes `\[청년HUB\]는`.

An ending that's written in both forms, such as 은(는), stays and needs no reading. That includes
(이) and the form for a vowel, wherever the form for a consonant begins with 이, as in (이)였다 and
(이)예요.

A syllable straight after a closing quote or bracket is taken for a particle, even where it may be a
label. So 가 may become 이 in `[강당]가. 일시` and in `강당"가"동`.

A circled number (① to ⑳) or a `<…>` that isn't a closing tag may be read aloud. Where one stands
directly between a renamed name and a particle with two forms, as in 회관①은 or `회관<3층>은`, the
particle stays, with a note to check it. It stays with no note in `‘회관’①은`, `회관<sup>1</sup>은`
and `<b>(회관)</b>은`.

A name in a link, a file's name or an e-mail address is left, with a note. It's taken to be in one if
the text around it, out to the nearest space, quote, bracket, comma, `*`, `|` or backtick, has `://`
or a point directly before an ASCII letter, outside the name itself. So `docs/회관` and
`회관 안내.hwp` aren't recognized, and are renamed.

To the right of a name, round parentheses of either width don't end that text, so `img/회관(1).png`
and `안내(회관).hwp` are left. But a point or `://` doesn't count inside parentheses that open after
the name, so `회관(안내.hwp)은` is renamed. **To the left, a parenthesis does end it.** So
`info@example.org(회관)` is renamed, and so is `example.org/안내(1)/회관`.

Read the notes, which go to standard error. A name with a mistyped particle, or one that the table
lacks, looks like a longer word too.

| Exit code | Meaning |
|-|-|
| 0 | Done. |
| 1 | A reading is unknown. Each place is reported, and nothing was written. |
| 2 | An option, a table or a document was refused, and nothing was written. |
| 3 | A document couldn't be saved (the others were), or output was lost. |

Each document is saved whole, one after another. If one row's new name is or contains another's old
name, as in a swap, don't run it again on a document that's already been changed. A save that
fails at its last step may have changed its document, and then the run says so and lists the changes.

## Former names
A name is *cited* as the former one where it follows one of these on its line:
- An opening round parenthesis, then 구 or 舊, an optional `,`, `.` or `:`, and one space:
  `(구 한빛 회관)`, `(구, 한빛 회관)`.
- `(구)` or `(舊)`, with one space or none: `(구)한빛 회관`.
- 옛 or 舊 as a word of its own, and one space: `옛 한빛 회관`.

The parentheses may be of either width. Opening quotes, brackets and asterisks may stand directly
before the name, as in `옛 「한빛 회관」`.

A cited name stays as it's written, with its own particle, and needs no reading. If it would
otherwise have been renamed, it gets a note. With `--any-spacing`, this covers variants too.

    $ echo '옛 운영위원회와 운영위원회는' | tmp/josa --names example/names.csv \
        --particles tables/particles.csv --dry-run
    stdin:1:3: note: "운영위원회" is cited as a former name, and is left as it is
    stdin:1:10: 운영위원회 → 주민운영단, 는 → 은

**Any other wording is renamed.** In `마포구 한빛 회관` and `우리 구 한빛 회관`, 구 is a district.
`종전의 한빛 회관` is renamed too.

## Names that are spaced differently
With `--any-spacing`, a name's *variants* are renamed too, by all the same rules:

    $ echo '운영 위원회는 한빛회관으로' | tmp/josa --names example/names.csv \
        --particles tables/particles.csv --any-spacing --dry-run
    stdin:1:1: 운영 위원회 → 주민운영단, 는 → 은
    stdin:1:9: 한빛회관 → 누리홀, 으로 → 로

Without the option, each variant that it would rename gets a note. A variant is a listed or
protected name with any mix of these changes:
- A space is dropped beside a Hangul syllable, but not before a word that's an ending in the
  particle table. So 타워3 is a variant of 타워 3, but B1 isn't one of B 1, nor 센터가 of 센터 가.
- A space is added, with two Hangul syllables on each side. So 운영 위원회 is a variant of 운영위원회,
  but 한 빛 isn't one of 한빛.

Without the option, a variant that starts a word and is cited or split is still left whole. So a
listed 위원회 stays in `옛 운영 위원회` and `**운영** 위원회`. Where that prevents a renaming, the
variant gets a "former" or "split" note. **In any other variant, a shorter name is renamed.**

**Ordinary words may happen to spell a name.** If 우리동네 is listed, 우리 동네 (our neighborhood) is
renamed too. Text that's listed just as it's written follows its own row, so `우리 동네,우리 동네`
protects it.

A protected name's variants stay as they're written. With the option, a new name is protected if it
is or contains a variant of its own old name. A variant of several rows is protected if they all
are, and renamed if they all have the same new name. Otherwise it's left whole, with a note that
it's ambiguous.

## The tables
Each is a CSV file with a header. Other columns are ignored, so they can hold notes.

**`--names`** has the columns `old` and `new`. To protect a word or a phrase from a shorter name,
rename it to itself. That's needed where a word looks just like a name and its particle, as
기획과 (a department) does if 기획 is renamed.

Where a listed name starts a word but its last word runs on, as in 한빛 회관인, it's left whole with
a note, and no shorter name within it is renamed. The text can't settle whether 한빛 관리소 holds a
listed 한빛 관, so that's left too, even if 한빛 is listed. Listing the whole phrase settles it, as
in `한빛 관리소,누리 관리소`.

A listed name is also left whole, with a note, where it's split: one of its spaces is written as
several, as a line break, or with asterisks that touch a word, as in `**한빛** 회관`. A quotation's
`>` marks at the start of a line are part of the line break. A blank line, even one with such marks,
separates two names, and so does a list's bullet, a tab or any other mark.

**`--particles`** lists every ending that may be attached to a name, even those with only one form.
Start from [tables/particles.csv](tables/particles.csv).

    after_consonant,after_vowel,exceptions,followed_by
    은,는,,
    으로,로,ㄹ,는 부터 부터는
    에서,에서,,는

`exceptions` are the final consonants that take the form for a vowel. `followed_by` lists what else
the word may end with, here for 으로는, 으로부터, 으로부터는 and 에서는. If two rows fit, the first wins.

**`--readings`** has the columns `written` and `reading`, as in `HUB,허브`, for names that don't end
in Hangul. A reading covers the name's whole last number or word, in the same case: `3` serves
타워3 and 타워 3, but not 타워13 or MP3. A longer one, up to the whole name, wins.

## What's proved
The proofs start from the tables as they were read, and from each line as a row of characters.
Lines that a name may be wrapped across count as one. The proofs cover every run that doesn't stop
with an internal error.

**Names**

A *word* is a run of Unicode's letters and digits, with their marks, underscores and the signs that
hold a code together, as in 가-2구역, 1,2구역 and 2.5층. A name *stands alone* if it starts a word, and
nothing is joined to its end but an ending from the table that could be the old name's. One that
starts a word but doesn't stand alone *runs on*. An ambiguous variant never stands alone.
- Every listed name in a line is found.
- Where names that stand alone overlap, one only loses to a winner that's longer, or as long and
  earlier. All the others win, and no two winners overlap.
- Only a winner is renamed. Each gets its new name, or is reported as needing a reading, unless it:
  - is protected or cited,
  - is in an address,
  - lies within a listed name that runs on or was found to be split, or
  - lies within a variant that's cited or was found to be split, without `--any-spacing`.
- A winner counts as cited exactly when it follows a form under "Former names". It's then never
  renamed, and no reading is asked for it. If it would otherwise have been renamed or needed a
  reading, it gets the "former" note, at its start and with its listed name. Nothing else does, but
  for the cited variants below.
- A winner that's in an address gets a note, unless it's protected. So does a name that holds back a
  renaming because it runs on or was found to be split.

Only tested: finding the split names, on one line or across several, and the other notes on names.

**Variants**
- With `--any-spacing`, every variant in a line is found, and nothing else is taken for one. All
  that's said here of a listed name holds for it. It follows one of the rows that it fits, and is
  protected exactly when they all are.
- A renamed variant differs from its listed name only in its spaces, and the spaces on either side
  of it stay.
- No shorter name is renamed within a variant that starts a word, unless the variant has lost to an
  overlapping name.
- A variant is only renamed to a new name that every one of its rows gives.
- Without the option, no variant is renamed as one. The note that suggests the option goes to just
  those that it would rename or ask a reading for.
- Without the option, no name is renamed within a variant that's cited or was found to be split.
  Each such variant that prevents a renaming gets a "former" or "split" note at its start.

Only tested: finding the split variants, which of its rows a variant follows, and which old names an
"ambiguous" note gives.

**How a name ends**
- A syllable's final consonant is the one that Unicode composed it from.
- A name's ending comes from the longest reading that applies, or else from its last character if
  that's a Hangul syllable. Otherwise it's unknown.
- A reading applies to a whole name or after a space. It never applies to just the tail of a Hangul
  word, or of a run of ASCII digits and letters.

Only tested:
- That each name is given this ending when the tables are read. The rules for particles rely on it.
- Where else a reading applies, and looking past a name's own closing quotes and escapes.
- That an old name such as 한빛(주) has an unknown ending unless it's given a reading.

**Particles**

The *marks* here are closing quotes, ¹, †, ※, `~~`, `</b>` and the like, and the backslash before an
ASCII quote or bracket.
- A particle is only changed if it's in the table and follows a renamed name, with nothing between
  them but marks, closing brackets and text in brackets. It takes the table's form for the new
  name's ending, exceptions included. None is changed for a name whose ending is unknown.
- A particle that follows a renamed name's last letter or digit, directly or past marks, always ends
  up in that form, unless it's written in both forms or is part of another name, whole or split. If
  it has two forms and the ending is unknown, that's reported.
- In 본관(회관)은, the particle agrees with the unchanged word before the round parentheses. No name in
  or before them changes such a particle, **if they open and close on one line**. Brackets may nest
  inside them, and marks may stand on either side. The word may end in a sign such as %, ㎡ or ㈜, but
  not in a point or a plus.
- A particle that's joined to a cited name's last letter or digit is never changed.

Only tested:
- Which spellings count as both forms, such as 은(는), 을/를 and (이)였다.
- That a reading is only asked for before a particle with two forms.
- Finding a particle past parentheses or square brackets, and that those brackets belong together.
- Finding one after a name that itself ends in a mark.
- Choosing between two names that could have the same particle.
- A particle straight after a `>`, where an earlier name has a `<` after it and neither is part of a
  closing tag, as in `회관<강당>은`.
- That an unchanged word keeps its particle past two asides, as in 본관(3층)(회관)은.
- That a cited name keeps its particle past a mark or an aside.

**Documents**
- The revised text is the original with just those names and particles replaced, and every other
  byte kept in its order. That no two replacements overlap is checked on every run, before anything
  is written. That no particle has a space in it is checked when their table is read.
- A document gets a revised text exactly when no reading in it is reported as unknown.
- What's saved to a file is the revision of the text that was read from it. The file is replaced
  whole, after a check that it still has that text, and is never written in any other way. An edit
  that another program makes just after that check can be lost.
- With no documents, a run that succeeds and isn't a dry run prints just the revision of its input.
- No document is replaced in a dry run.
- The step that saves the documents replaces none if any of them needs an unknown reading.

Only tested: that this step is given all the documents together, where a document is cut into lines,
and which bytes each character was read from.

## What's only tested
Besides what's named above:
- Reading the options and the tables, and protecting a new name that contains its old one or a
  variant of it.
- Every ending in tables/particles.csv, against the grammar in src/grammar.tests. An ending that's
  added to the table has to be added there too. No Korean speaker has reviewed either.
- Matching text that's stored differently, and which characters are quotes and brackets.
- That a notice is revised the same with ≪ ≫ for 《 》, or with its quotes and brackets escaped.
- Refusing a document that's named twice or is one of the tables.
- Printing the changes, notes and other messages, and the exit codes.
- That each changed document is saved, safely through crashes, disk faults and simultaneous runs.
