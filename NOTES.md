# Notes

## Open questions
- Does a full-width comma hold a code together, as in １，２구역? The ticket says "a comma". A code's
  other signs may be of either width, so it does, and the name is left with a note.
- What if a listed name is just a piece of an ending, such as 이 or 가? In `회관(이)가` it's then taken
  for that name and renamed, so rule 20 doesn't cover it. A listed name is never taken for a
  particle.

## Rules that must always hold
1. Every particle that's changed agrees with the new name's spoken ending, including the table's
   exceptions.
2. A name inside a longer, unrelated word is left alone.
3. Where listed names overlap, the longest wins.
4. An unknown reading is reported, and never guessed.
5. Nothing in my document changes but the names and their particles.
6. A document is never left half written, and a dry run writes nothing.
7. No part of a listed name that starts a word and runs on is renamed by a shorter name within it,
   and I'm told wherever that leaves it unrenamed.
8. A particle after parentheses that agrees with the unchanged word before them is never changed.
9. No name in an address is changed, and I'm told of each one that would otherwise have been
   renamed.
10. A split name is never partly renamed by a shorter name within it, and I'm told wherever that
    leaves something unrenamed.
11. A particle past `~~`, a closing tag, †, ‡, ※, raised parentheses, 〔〕 or ［］ agrees with the new
    name, unless it's an unchanged word's.
12. Only spaces set a renamed variant apart from its listed name, and no space outside a renamed
    name changes.
13. With `--any-spacing`, a variant that starts a word is never partly renamed by a shorter name
    within it, unless it has lost to an overlapping name.
14. A variant whose rows give different new names is never renamed by any of them.
15. A cited name is never renamed, and I'm told of each one that would otherwise have been.
16. A document with none of the forms that cite a name gets the same text, changes, notes and exit
    code as it would without that rule.
17. Without `--any-spacing`, no name is renamed within a variant that starts a word and is cited or
    split, and I'm told wherever that leaves something unrenamed.
18. A name that's only part of a code is never renamed, and I'm told wherever that leaves it.
19. Writing 《 》 as ≪ ≫, or escaping the quotes and brackets around a name, never changes which
    particle it gets or whether it's cited.
20. An ending that's written in both forms by an optional (이) is never changed.

## Other rules
- A syllable that's joined to the old name and doesn't agree with it makes a longer word: 한빛로 is a
  street, and is left alone with a note. If the old name has no reading, either form is a particle.
- What follows a closing quote or bracket never makes a longer word. A particle there is corrected
  even if it was wrong before, and an ending that the table lacks is left, with a note.
- A particle is also found past an attached aside, a footnote mark, Markdown's `*` and backtick, and
  the marks that end a quotation: 회관(3층)은, 회관[1]은, ‘가자, 회관!’은. It isn't found past a
  space, a line break or an opening tag.
- A raised digit or parenthesis, †, ‡, ※, ™, ®, two or more tildes and a closing HTML tag all count
  as footnote marks. 〔〕 and ［］ count as square brackets.
- A backslash escapes `"`, `'` and `()[]{}<>`, but not `*`, a backtick or another backslash. It may
  stand in a closing tag, in both forms, in `\(구\)` or in a new name, whose reading ignores it. A
  listed name is only found as it's spelled, so `한빛\(주\)` isn't a listed 한빛(주).
- A particle that's left past ① or `<…>` stays even if the angle brackets end in a renamed name.
  They may nest. It gets no note if it's written in both forms.
- The word before round parentheses, of either width, is found past closing quotes, footnote marks
  and earlier asides, within one line. If it isn't renamed, the particle after them is its own, even
  where they're part of a listed name, unless it ends in a Hangul syllable that the particle doesn't
  agree with. A word counts as renamed if its last character is.
- That word may end in a unit or a company's sign, as 30%, 85㎡ and 대림㈜ do. It can't end in a point
  or a plus, so in `Inc.(회관)은` and `A+(회관)은` the particle follows the name.
- A name in square brackets that come after the parentheses still has the particle, as in
  본관(3층)[회관]은, unless a renamed name stands in those parentheses too.
- Otherwise, after an aside, a particle that didn't agree with the old name is another word's, and
  stays. If it agreed with renamed names both before the aside and in it, it follows the one before.
- A new name that ends in parentheses, such as 누리(별관), ends in 관 unless it's given a reading.
  After such an old name, either form is its particle unless it's given one.
- A particle that's written in both forms, as in 은(는), 을/를 or (으)로, stays. Its parentheses
  or slash may be full-width, its brackets square, and each form whole, as in 과의(와의).
- A label, such as (가) or (나), is an aside and not one of those forms: 회관(가)이 becomes 센터(가)가.
- Closing quotes and `*` are dropped from what a reading is for, so one for `A*` also serves 타워A.
- A reading's word starts after Hangul, a space, a quote or a bracket. K-HUB needs one for all of
  it.
- A reading is only needed where the name's own particle has two forms.
- A bare 여 is the verb 이어 in tables/particles.csv, so 위원회여 becomes 운영단이어.
- Of two overlapping names of one length, the earlier wins.
- A name that loses to a longer, overlapping one holds nothing back. In 서울 한빛 주민 회관, where
  한빛 주민 회관 wins over 서울 한빛, a listed 서울 is still renamed.
- A name that begins inside a word holds nothing back. One that runs on has no effect on a name that
  only partly overlaps it, so a name that it holds back still wins over shorter ones.
- A name in an address stays with its particle, needs no reading, and still wins over shorter names.
  If it's part of a longer word there, it gets the note for that. A tab or a full-width comma ends
  an address too. In www.HUB the point is outside the name, so that's an address.
- A split name is treated as one that runs on. The ways to split one may be mixed, as where a bold
  word ends a line. Asterisks alone are no space, so `**한빛**회관` is two names. Its first word
  is never taken for the particle of a name before it.
- A quotation's `>` marks at the start of a line, with any spaces before, among or after them, are
  part of the line break in a split name. A line with only those is blank. A tab separates two
  names.
- Text that's listed just as it's written, with its two spaces or its asterisks, isn't a split name.
  With `--any-spacing`, nor is text that's a variant just as it's written.
- A protected name that runs on only gets a note where it has held back a renaming.
- A new name that contains its own old name is protected, as if it were renamed to itself, however
  the table stores the two. A row whose names differ only in how they're stored is a renaming.
- A word is a run of letters, digits and underscores, with any hyphen or point in a code such as
  3-2구역 or 2.5층. A code has digits or Latin letters, of either width, or Roman numerals. Its
  hyphen may be a full-width or a no-break one, but a dash (–) ends it.
- Directly between two digits, a code also holds together at `·`, `ㆍ`, a comma or a tilde of either
  width, and U+223C, U+301C, U+2024, U+2027, U+30FB or U+2219: 1·2구역, 1,2구역.
- So it does at a hyphen between a word of one Hangul syllable and a digit, as in 가-2구역.
  회관-2구역 is two words.
- A name is only renamed in its exact case, within one line, and without `--any-spacing` only in its
  exact spacing. Decomposed Hangul matches composed, every kind of space matches a plain one, and
  invisible characters are ignored. Columns count the characters that remain, and the list of
  changes shows a variant in those. A Hangul filler is a space.
- A variant keeps the space before a word of the listed name that's an ending, with or without what
  it's `followed_by`. So neither 센터으로부터 nor 센터가동 is a variant, of 센터 으로부터 or 센터 가 동.
- Where a listed name has several spaces in a row beside a Hangul syllable, a variant may drop any
  number of them, but keeps one before an ending.
- Overlapping names are measured as they're written in the document, spaces included.
- Notes on a variant give its listed name. An ambiguous one's says "ambiguous" even inside a longer
  word. New names that differ only in how they're stored make it ambiguous too.
- A variant of several rows with one new name has the reading of the first that isn't protected, and
  notes give that row's old name.
- A new name isn't protected if the respaced old name in it has a row of its own. With 운영위원회 →
  새 운영 위원회 and 운영 위원회 → 협의회, 새 운영 위원회 becomes 새 협의회.
- A split variant gets a "split" note for each row that it fits. If it's listed as it would be
  written with plain spaces, only that row counts.
- A name isn't cited past a backtick, `~~` or an opening tag, or after a full-width comma, point or
  colon, as in `（구： 회관）`.
- Nor is one that loses to a longer name that overlaps it. If 옛 회관 and 회관 are both listed,
  옛 회관 follows its own row, with no note.
- A cited name still wins over shorter names, and is an unchanged word before round parentheses or
  `<…>`. If it's in an address, runs on or is split, it gets just the note for that.
- A cited name's own particle is the one that would have followed its new name, so the 은 in
  `옛 회관[강당]은` stays. Its ending gets no note.
- Without `--any-spacing`, a cited or split variant holds names back even if it runs on, or is
  protected or ambiguous. One that's both cited and split is noted as split. It gets no note for a
  name that's itself cited, in an address or held back by a listed name, as that's noted already.
  It's an unchanged word, so in `옛 운영 위원회[본부]는` the particle follows a renamed 본부.
- A document that's named twice, or is one of the tables, is refused.
- So is a table with two columns of one name, or a row with more or fewer cells than its header.
- A document's other hard links keep the old text.
