# josa

Replaces names and terms in Korean documents, and corrects the particles (조사) attached to them.
Documents are plain text or Markdown, in UTF-8.

    $ stet build -o tmp/josa
    $ tmp/josa --names example/names.csv --particles tables/particles.csv \
        --readings example/readings.csv < example/notice.txt

turns the first two lines into the last two:

    운영위원회는 「한빛 회관」으로 옮깁니다.
    별관과 공방은 한빛은행 옆에 있습니다.

    주민운영단은 「누리홀」로 옮깁니다.
    타워3과 청년HUB는 한빛은행 옆에 있습니다.

Documents that are named on the command line are **edited in place**, and their changes are listed.
With `--dry-run` they're only listed:

    $ tmp/josa --names example/names.csv --particles tables/particles.csv \
        --readings example/readings.csv --dry-run example/notice.txt
    example/notice.txt:2:9: note: "한빛" isn't renamed inside "한빛은행"
    example/notice.txt:1:1: 운영위원회 → 주민운영단, 는 → 은
    example/notice.txt:1:9: 한빛 회관 → 누리홀, 으로 → 로
    example/notice.txt:2:1: 별관 → 타워3
    example/notice.txt:2:5: 공방 → 청년HUB, 은 → 는

A particle after round parentheses stays with the unchanged word that they're attached to, so
본관(공방)은 becomes 본관(청년HUB)은. If that word ends in a Hangul syllable that the particle
doesn't agree with, as in 본부(공방)은, the particle may follow the name inside.

Read the notes, which go to standard error. A name with a mistyped particle, or one that the table
lacks, looks like a longer word too.

| Exit code | Meaning |
|-|-|
| 0 | Done. |
| 1 | A reading is unknown. Each place is reported, and nothing was written. |
| 2 | An option, a table or a document was refused, and nothing was written. |
| 3 | A document couldn't be saved (the others were), or output was lost. |

Each document is saved whole, one after another. If one row's new name is or contains another's old
name, as in a swap, don't run it again on a document that's already been changed.

## The tables
Each is a CSV file with a header. Other columns are ignored, so they can hold notes.

**`--names`** has the columns `old` and `new`. To protect a word or a phrase from a shorter name,
rename it to itself. That's needed where a word looks just like a name and its particle, as
기획과 (a department) does if 기획 is renamed.

Where a listed name starts a word but its last word runs on, as in 한빛 회관인, it's left whole with
a note, and no shorter name within it is renamed. The text can't settle whether 한빛 관리소 holds a
listed 한빛 관, so that's left too, even if 한빛 is listed. Listing the whole phrase settles it, as
in `한빛 관리소,누리 관리소`.

**`--particles`** lists every ending that may be attached to a name, even those with only one form.
Start from [tables/particles.csv](tables/particles.csv).

    after_consonant,after_vowel,exceptions,followed_by
    은,는,,
    으로,로,ㄹ,는 부터 부터는
    에서,에서,,는

`exceptions` are the final consonants that take the form for a vowel. `followed_by` lists what else
the word may end with, here for 으로는, 으로부터, 으로부터는 and 에서는. If two rows fit, the first wins.

**`--readings`** has the columns `written` and `reading`, as in `HUB,허브`, for names that don't end
in Hangul. A reading covers the name's whole last number or word, in the same case: `3` serves
타워3 and 타워 3, but not 타워13 or MP3. A longer one, up to the whole name, wins.

## What's proved
- A syllable's final consonant is the one that Unicode composed it from.
- The form that's chosen for a particle is the table's form for the new name's ending, exceptions
  included. If that ending is unknown and the particle has two forms, none is chosen.
- A name's ending comes from the longest reading that applies, or else from its last character if
  that's a Hangul syllable. Otherwise it's unknown. No reading applies to just the tail of a run of
  ASCII digits and letters.
- Every occurrence of a listed name in a line is found. Those taken to be names cut no word, except
  before a particle from the table, and don't overlap. One that stands alone only gives way to one
  that's at least as long.
- No name is chosen for renaming within a listed or protected name that starts a word and runs on.
  That the other names are still chosen is only tested.
- No document is replaced in a dry run, or once any is found to need an unknown reading.

These are only tested: reading the tables, telling which characters make up a word, recognizing a
particle and so whether a name stands alone or runs on, telling whose particle it is (after
parentheses too), telling where a reading applies, putting the chosen names and forms into the text
with every other byte kept, the notes and other messages, and saving safely through crashes, disk
faults and simultaneous runs.
