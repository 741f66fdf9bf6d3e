# Reviews

## 2027-01-08, at 42bc9b5
I ran the built program on about 250 hand-written lines: cited, split and respaced names, asides,
addresses, codes, readings and Markdown, alone and where two rules meet. 4,000 random tables and
documents gave no panic, and the 1,700 that I repeated in decomposed Hangul gave the same answers.
For files I tried links, a byte-order mark, CRLF, a very long file name, a file cut short, one edited
during a run, two runs at once, a full output device and piping the program into itself, and lost no
data. An 85 MB document took under 4 s. 5,000 names of sixty syllables, or 100,000 nested brackets,
asterisks or wrapped lines, took under 1 s. No Korean speaker has checked this review.

Below, 회관 → 센터, 한빛 → 누리, 한빛 회관 → 누리홀, 운영위원회 → 주민운영단, 위원회 → 협의체 and
2구역 → 나구역, with tables/particles.csv. Each case exits with 0 and **no note**, unless it says so.

### Bugs, worst first
1. **A particle is missed past a closing bracket or quote that Markdown escapes.** `\[회관\]은`
   should become `\[센터\]는`: it's Markdown for [회관]은, README.md says that documents may be
   Markdown, and SPEC.md says to look past closing quotes and brackets. It becomes `\[센터\]은`. So
   too for `\<회관\>은` and `\"회관\"은`. The cited name in `옛 \[회관\]은` should stay, with a "former"
   note, but that becomes `옛 \[센터\]은`.
2. **A longer ending is spoiled where bold text stops inside it.** `**회관이**라는` reads 회관이라는,
   so it should come to read 센터라는, or be left with a note. It becomes `**센터가**라는`, which
   isn't a form of that ending. Likewise `**회관이**다` becomes `**센터가**다`, and with parentheses,
   `회관이(었)다` becomes `센터가(었)다`.
3. **A particle that's written in both forms with a slash is changed, if the table lacks what follows
   it.** In `회관과/와만은` the 과/와 should stay, as NOTES.md says, and as it does in
   `회관과(와)만은`. It becomes `센터와/와만은`. Likewise `회관으로/로부터만` becomes `센터로/로부터만`.
   With 회관 → HUB and no reading, `회관과/와만은` stops the run with exit 1.

### Gaps for the owner to decide
These follow README.md or NOTES.md as they're written, but could spoil a notice.

| Gap | Input | Result |
|-|-|-|
| A citation that's wrapped after its form | `누리홀(구`⏎`한빛 회관)` | `누리홀(구`⏎`누리홀)` |
| A form in bold or italics | `(**구** 한빛 회관)`, `_옛 회관 안내_` | `(**구** 누리홀)`, `_옛 센터 안내_` |
| Forms that are nearly the listed ones | `(구:회관)`, `（구： 회관）`, `옛 <b>회관</b>은`, `옛 ~~회관~~은` | Each is renamed. |
| A cited variant, without `--any-spacing` | `(구 운영 위원회)` | `(구 운영 협의체)`, and the option isn't suggested |
| A cited name that loses an overlap, if 회관 운영위원회 → 관리단 and 한빛 isn't listed | `옛 한빛 회관 운영위원회는` | `옛 한빛 관리단은` |
| Parentheses that are wrapped | `사무소(담당:`⏎`운영위원회)가`, `회관(3층`⏎`소재)은` | `사무소(담당:`⏎`주민운영단)이`, `센터(3층`⏎`소재)은` |
| A line that's wrapped inside a word | `한빛은`⏎`행` | `누리는`⏎`행` |
| An address with parentheses, or a link to a heading | `![약도](img/회관(1).png)`, `회관(최종).hwp`, `[안내](#한빛-회관)` | `img/센터(1).png`, `센터(최종).hwp`, `#누리-센터` |
| A code with a comma, or a sign that looks like `~` or `·` (U+223C, U+301C, U+2024, U+2027, U+30FB, U+2219) | `1,2구역`, `1∼2구역`, `1․2구역` | `1,나구역`, `1∼나구역`, `1․나구역` |
| A word with `&`, if KT → 케이티 | `KT&G는` | `케이티&G는` |
| A name that's split by HTML or a quote | `한빛&nbsp;회관은`, `한빛<br>회관은`, `「한빛」 회관은` | 누리 and 센터는, not 누리홀은 |
| A longer word that's partly bold | `**부**회관은`, `**한빛**은행은` | `**부**센터는`, and `**누리**은행은` with a note on 은행은 |
| A particle past a quote that faces the wrong way, or past other brackets | `“회관“은`, `회관【1】은`, `회관＜3층＞은` | The name is renamed, and 은 stays. |
| A contract's party 을, which looks like both forms | `운영위원회(을)를` | `주민운영단(을)를` |

## 2027-01-08, a second review, at d380c1b
I looked where the review above didn't, with about 170 hand-written lines (Markdown links, HTML,
look-alike brackets, optional endings and line breaks) and 21 odd CSV tables. On 3,000 random tables
and documents that cite nothing, with and without `--any-spacing`, the text, changes, notes and exit
code were the same as at 7183f8e, before cited names. Each change was listed at the right line and
column, and reversing the table's rows changed no text. I also tried CP949 and UTF-16 documents, odd
file names, and four signals during a save, and no document was left half written. 10,000 documents
took under 4 s, and a table of 100,000 rows on a 6 MB document under 2 s. The one slow run was
contrived: 28 s for the name `** 회관` and a row of 80,000 asterisks. No Korean speaker has checked
this review.

The names and particles are as above. Each case exits with 0 and **no note**, unless it says so.

### Bugs, worst first
1. **A particle is missed after a Markdown link that's attached to a tag, a label or a picture.**
   The table cell `안내<br>[회관](a.md)은` should become `안내<br>[센터](a.md)는`, as it does after
   `<br/>` or a space. A reader sees 회관은 and no parentheses, so the particle can only be the
   name's. It becomes `안내<br>[센터](a.md)은`. So too for `[알림][회관](a.md)은`, `1)[회관](a.md)은`,
   `![사진](a.png)[회관](a.md)은` and `<u>[회관](a.md)</u>은`. The rule for round parentheses allows
   this if a link's count as an aside, but a correct sentence is made wrong.
2. **A particle is missed past `≫` (U+226B).** Korean text commonly has ≪ ≫ for 《 》, and SPEC.md
   says to look past closing brackets. `≪회관≫은` should become `≪센터≫는`, but becomes `≪센터≫은`.
   The cited name in `옛 ≪회관≫은` should stay with a note, but is renamed. With 회관 → HUB and no
   reading, the run should stop with exit 1, but it writes `≪HUB≫은`.
3. **An optional (이) is doubled.** `운영위원회(이)였습니다` is written to suit any name, so its ending
   should stay, as in `운영위원회(이)라는`. It becomes `주민운영단(이)이었습니다`. Likewise `(이)예요`
   becomes `(이)이에요`, and `(이)여서` becomes `(이)이어서`.
4. **A particle is missed past a quote or bracket that's written as an entity.** `&lt;회관&gt;은` is
   Markdown for `<회관>은`, so it should become `&lt;센터&gt;는`. It becomes `&lt;센터&gt;은`. So too
   for `&quot;` and `&rdquo;`, and the cited name in `옛 &lt;회관&gt;은` is renamed. This is akin to the
   first review's bug 1.
5. **A particle is missed where a quotation's last mark is inside a tag or `~~`.** NOTES.md says that
   a particle is found past each of those, so `‘<b>가자, 회관!</b>’은` should end in 는, as it does
   with `**` for the tags. It becomes `‘<b>가자, 센터!</b>’은`. So too for `‘~~가자, 회관!~~’은`.

### Gaps for the owner to decide
README.md and NOTES.md allow these, or don't speak of them, but they could spoil a notice.

**A run that's interrupted doesn't say which documents it changed.** After Ctrl-C, 101 of 1,000 had
been saved, and nothing was printed. With 회관 and 센터 swapped, the same command then changed the
other 899 and put those 101 back. README.md says not to run a swap again on a changed document, but
the user isn't told which they are.

| Gap | Input | Result |
|-|-|-|
| A cited phrase that isn't listed, if only 회관 is | `(구 한빛 회관)` | `(구 한빛 센터)` |
| A cited company | `(구 ㈜한빛)`, `(구)(주)한빛` | `(구 ㈜누리)`, `(구)(주)누리` |
| Spaces inside brackets | `「 회관 」은`, `< 회관 >은`, `옛 「 회관 」은` | The name is renamed, and 은 stays. |
| A space before an aside | `사무소 (운영위원회)가`, `운영위원회 (5인)가` | `사무소 (주민운영단)이`, `주민운영단 (5인)가` |
| A numbered list in an aside, or ① before one | `사무소(1) 총무, 2) 운영위원회)가`, `사무소①(운영위원회)가` | 사무소's 가 becomes 이. |
| The letter ㅇ as a bullet, ㅣ as a bar, or `_` for italics | `ㅇ한빛 회관은`, `장소ㅣ한빛 회관`, `_한빛 회관 안내_` | 한빛 센터, with a note that 한빛 회관 **isn't** renamed |
| The same before 옛, or before 새 회관 if 회관 → 새 회관 | `ㅇ옛 회관은`, `장소ㅣ새 회관` | `ㅇ옛 센터는`, `장소ㅣ새 새 회관` |
| A split variant, without `--any-spacing` | `운영`⏎`위원회는`, `**운영** 위원회는` | 운영 and 협의체는 |
| A protected variant without that option, if 한빛은행 is protected | `한빛 은행은` | `누리 은행은` |
| A sentence that spells a name with that option, if 조합 이사회 → 운영단 | `조합이 사회를 맡는다` | `운영단을 맡는다` |
| Other line breaks: Markdown's backslash, a lone CR, U+000B or U+2028 | `한빛\`⏎`회관은` | `누리\`⏎`센터는` |
| Another middle dot, if 주민·상가 위원회 is listed | `주민ㆍ상가 위원회는` | `주민ㆍ상가 협의체는` |
| 이 ("this") straight after a picture, a heading or ※ | `![회관](a.png)이 사진은`, `<h1>회관</h1>이 건물은`, `회관※이 날은` | 이 becomes 가. |
| A name as a footnote's or a link's label | `본관[^회관]은`, `[본관][회관]은` | `본관[^센터]는`, `[본관][센터]는` |
| A particle past other marks | `회관[1],[2]은`, `회관⑴은`, `회관❶은`, `″회관″은`, `<span>회관</span><span>은</span>` | The name is renamed, and 은 stays. |
| Both forms, with a space | `회관은 (는)`, `회관을 / 를` | `센터는 (는)`, `센터를 / 를` |
| An address with a comma, or with no Latin letter after its point | `https://example.com/map/37.5,127.0,회관`, `한빛.한국`, `회관.7z` | Each is renamed. |
| A new name that's the old one and a particle, if 기획 → 기획과 | `기획과 홍보는` ("기획 and 홍보") | It's left as it is. |
| A second run that README.md doesn't warn of, if only 회관 → 센터 and 한빛 센터 → 누리홀 | `한빛 회관` | `한빛 센터`, and then `누리홀` |
| A reading for `M*`, if 회관 → 타워M and the only reading is `M*,엠스타` | `회관은` | `타워M는`, though 엠 takes 은 |
| A new name that ends in an emoji, if 회관 → 누리❤️ | `회관` | `누리❤`, without its U+FE0F |
| A lone `"` as a ditto mark in a table's notes | `회관,센터,"`⏎`별관,신관,"` | The second row is part of the first's note, so 별관 isn't renamed. |
