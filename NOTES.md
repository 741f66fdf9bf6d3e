# Notes

## Rules that must always hold
1. Every particle that's changed agrees with the new name's spoken ending, including the table's
   exceptions. So does one past a footnote mark or square brackets, unless it's an unchanged word's.
2. A name inside a longer, unrelated word or a code is left alone, and I'm told wherever that leaves
   it unrenamed.
3. Where listed names overlap, the longest wins.
4. An unknown reading is reported, and never guessed.
5. Nothing in my document changes but the names and their particles, not even a space beside them.
6. A document is never left half written, and a dry run writes nothing.
7. No part of any of these is renamed by a shorter name within it, if it starts a word, and I'm told
   wherever that leaves something unrenamed:
   - a listed name that runs on or is split;
   - a variant that's cited or split;
   - with `--any-spacing`, any other variant, unless it has lost to an overlapping name. One that's
     protected and stands alone needs no note.
8. A particle after parentheses that agrees with the unchanged word before them is never changed.
9. A name that's cited or in an address is never renamed, and I'm told of each one that would
   otherwise have been.
10. A variant is only renamed if nothing but spaces sets it apart from its listed name, and all its
    rows give the same new name.
11. Writing 《 》 as ≪ ≫, or escaping the quotes and brackets around a name, never changes which
    particle it gets or whether it's cited.
12. An ending that's written in both forms by an optional (이) is never changed, unless a piece of it
    is itself a listed name.

## Other rules

### Words and codes
- A name is only renamed in its exact case, and within one line. Decomposed Hangul matches composed,
  every kind of space matches a plain one, and invisible characters are ignored. Columns count the
  characters that remain, and the list of changes shows a variant in those. A Hangul filler is a
  space.
- A syllable that's joined to the old name and doesn't agree with it makes a longer word: 한빛로 is a
  street, and is left alone with a note. If the old name has no reading, either form is a particle.
- A code holds together at a hyphen between digits or Latin letters, of either width, or Roman
  numerals, as in 3-2구역. So it does between a word of one Hangul syllable and a digit, as in
  가-2구역, but 회관-2구역 is two words. The hyphen may be a full-width or a no-break one, but not a
  dash (–).
- Directly between two digits, a code also holds together at a point, a comma or a tilde, each of
  either width, and at `·`, `ㆍ`, U+223C, U+301C, U+2024, U+2027, U+30FB or U+2219: 2.5층, 1·2구역,
  １，２구역.
- A listed name is never taken for a particle, and nor is a split one's first word. So if 이 or 가 is
  listed, it's renamed even inside an ending, as in `회관(이)가`.

### Names that overlap, run on or are split
- Overlapping names are measured as they're written in the document, spaces included.
- A name that loses to a longer, overlapping one holds nothing back, and isn't cited. In 서울 한빛
  주민 회관, where 한빛 주민 회관 wins over 서울 한빛, a listed 서울 is still renamed. If 옛 회관 and
  회관 are both listed, 옛 회관 follows its own row, with no note.
- A name that's held back, cited or in an address still wins over shorter ones.
- A name that begins inside a word holds nothing back. One that runs on or is split has no effect on
  a name that only partly overlaps it. If it's protected, it only gets a note where it has held back
  a renaming.
- The ways to split a name may be mixed, as where a bold word ends a line. Asterisks alone are no
  space, so `**한빛**회관` is two names. A quotation's `>` marks may have spaces before, among or
  after them.
- Text that's listed just as it's written, with its two spaces or its asterisks, isn't a split name.
  With `--any-spacing`, nor is text that's a variant just as it's written.

### Addresses and cited names
- A name in an address stays with its particle, and needs no reading. If it's part of a longer word
  there, it gets the note for that. A tab or a full-width comma ends an address too. In www.HUB the
  point is outside the name, so that's an address.
- A name isn't cited past a backtick, `~~` or an opening tag, or after a full-width comma, point or
  colon, as in `（구： 회관）`.
- A cited name is an unchanged word before round parentheses or `<…>`. If it's in an address, runs
  on or is split, it gets just the note for that.
- A cited name's own particle is the one that would have followed its new name, so the 은 in
  `옛 회관[강당]은` stays. Its ending gets no note.

### Variants
- A variant keeps the space before a word of the listed name that's an ending, with or without what
  it's `followed_by`. So neither 센터으로부터 nor 센터가동 is a variant, of 센터 으로부터 or 센터 가 동.
- Where a listed name has several spaces in a row beside a Hangul syllable, a variant may drop any
  number of them, but keeps one before an ending.
- Notes on a variant give its listed name. A variant of several rows with one new name has the old
  name and the reading of the first that isn't protected.
- An ambiguous variant's note says "ambiguous" even inside a longer word. New names that differ only
  in how they're stored make it ambiguous too.
- A split variant gets a "split" note for each row that it fits. If it's listed as it would be
  written with plain spaces, only that row counts.
- Without `--any-spacing`, a cited or split variant holds names back even if it runs on, or is
  protected or ambiguous. One that's both cited and split is noted as split. It gets no note for a
  name that's itself cited, in an address or held back by a listed name, as that's noted already.
  It's an unchanged word, so in `옛 운영 위원회[본부]는` the particle follows a renamed 본부.

### Finding a particle
- What follows a closing quote or bracket never makes a longer word. A particle there is corrected
  even if it was wrong before.
- A particle is also found past an attached aside, a footnote mark, Markdown's `*` and backtick, and
  the marks that end a quotation: 회관(3층)은, 회관[1]은, ‘가자, 회관!’은. It isn't found past a
  space, a line break or an opening tag.
- A raised digit or parenthesis, †, ‡, ※, ™, ®, two or more tildes and a closing HTML tag all count
  as footnote marks. 〔〕 and ［］ count as square brackets.
- A backslash escapes `"`, `'` and `()[]{}<>`, but not `*`, a backtick or another backslash. It may
  stand in a closing tag, in both forms, in `\(구\)` or in a new name, whose reading ignores it. A
  listed name is only found as it's spelled, so `한빛\(주\)` isn't a listed 한빛(주).
- A particle that's left past ① or `<…>` stays even if the angle brackets end in a renamed name.
  They may nest. It gets no note if it's written in both forms.
- Where a particle is written in both forms, the parentheses or slash may be full-width, the
  brackets square, and each form whole, as in 과의(와의). A label, such as (가) or (나), is an aside
  and not one of those forms: 회관(가)이 becomes 센터(가)가.

### Whose particle follows an aside
- The word before round parentheses, of either width, is found past closing quotes, footnote marks
  and earlier asides. If it isn't renamed, it keeps its particle even where the parentheses are part
  of a listed name. A word counts as renamed if its last character is.
- That word can't end in a point or a plus, so in `Inc.(회관)은` and `A+(회관)은` the particle follows
  the name.
- A name in square brackets that come after the parentheses still has the particle, as in
  본관(3층)[회관]은, unless a renamed name stands in those parentheses too.
- Otherwise, after an aside, a particle that didn't agree with the old name is another word's, and
  stays. If it agreed with renamed names both before the aside and in it, it follows the one before.

### Readings
- A new name that ends in parentheses, such as 누리(별관), ends in 관 unless it's given a reading.
  After such an old name, either form is its particle unless it's given one.
- Closing quotes and `*` are dropped from what a reading is for, so one for `A*` also serves 타워A.
- A reading's word starts after Hangul, a space, a quote or a bracket. K-HUB needs one for all of
  it.

### Tables and files
- A new name that contains its own old name is protected however the table stores the two. A row
  whose names differ only in how they're stored is a renaming.
- A new name isn't protected if the respaced old name in it has a row of its own. With 운영위원회 →
  새 운영 위원회 and 운영 위원회 → 협의회, 새 운영 위원회 becomes 새 협의회.
- A table is refused if it has two columns of one name, or a row with more or fewer cells than its
  header.
- A document's other hard links keep the old text.
