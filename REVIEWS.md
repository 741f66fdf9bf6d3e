# Reviews

## 2027-01-08, at 42bc9b5
I ran the built program on about 250 hand-written lines: cited, split and respaced names, asides,
addresses, codes, readings and Markdown, alone and where two rules meet. 4,000 random tables and
documents gave no panic, and the 1,700 that I repeated in decomposed Hangul gave the same answers.
For files I tried links, a byte-order mark, CRLF, a very long file name, a file cut short, one edited
during a run, two runs at once, a full output device and piping the program into itself, and lost no
data. An 85 MB document took under 4 s. 5,000 names of sixty syllables, or 100,000 nested brackets,
asterisks or wrapped lines, took under 1 s. No Korean speaker has checked this review.

Below, 회관 → 센터, 한빛 → 누리, 한빛 회관 → 누리홀, 운영위원회 → 주민운영단, 위원회 → 협의체 and
2구역 → 나구역, with tables/particles.csv. Each case exits with 0 and **no note**, unless it says so.

### Bugs, worst first
1. **A particle is missed past a closing bracket or quote that Markdown escapes.** `\[회관\]은`
   should become `\[센터\]는`: it's Markdown for [회관]은, README.md says that documents may be
   Markdown, and SPEC.md says to look past closing quotes and brackets. It becomes `\[센터\]은`. So
   too for `\<회관\>은` and `\"회관\"은`. The cited name in `옛 \[회관\]은` should stay, with a "former"
   note, but that becomes `옛 \[센터\]은`.
2. **A longer ending is spoiled where bold text stops inside it.** `**회관이**라는` reads 회관이라는,
   so it should come to read 센터라는, or be left with a note. It becomes `**센터가**라는`, which
   isn't a form of that ending. Likewise `**회관이**다` becomes `**센터가**다`, and with parentheses,
   `회관이(었)다` becomes `센터가(었)다`.
3. **A particle that's written in both forms with a slash is changed, if the table lacks what follows
   it.** In `회관과/와만은` the 과/와 should stay, as NOTES.md says, and as it does in
   `회관과(와)만은`. It becomes `센터와/와만은`. Likewise `회관으로/로부터만` becomes `센터로/로부터만`.
   With 회관 → HUB and no reading, `회관과/와만은` stops the run with exit 1.

### Gaps for the owner to decide
These follow README.md or NOTES.md as they're written, but could spoil a notice.

| Gap | Input | Result |
|-|-|-|
| A citation that's wrapped after its form | `누리홀(구`⏎`한빛 회관)` | `누리홀(구`⏎`누리홀)` |
| A form in bold or italics | `(**구** 한빛 회관)`, `_옛 회관 안내_` | `(**구** 누리홀)`, `_옛 센터 안내_` |
| Forms that are nearly the listed ones | `(구:회관)`, `（구： 회관）`, `옛 <b>회관</b>은`, `옛 ~~회관~~은` | Each is renamed. |
| A cited variant, without `--any-spacing` | `(구 운영 위원회)` | `(구 운영 협의체)`, and the option isn't suggested |
| A cited name that loses an overlap, if 회관 운영위원회 → 관리단 and 한빛 isn't listed | `옛 한빛 회관 운영위원회는` | `옛 한빛 관리단은` |
| Parentheses that are wrapped | `사무소(담당:`⏎`운영위원회)가`, `회관(3층`⏎`소재)은` | `사무소(담당:`⏎`주민운영단)이`, `센터(3층`⏎`소재)은` |
| A line that's wrapped inside a word | `한빛은`⏎`행` | `누리는`⏎`행` |
| An address with parentheses, or a link to a heading | `![약도](img/회관(1).png)`, `회관(최종).hwp`, `[안내](#한빛-회관)` | `img/센터(1).png`, `센터(최종).hwp`, `#누리-센터` |
| A code with a comma, or a sign that looks like `~` or `·` (U+223C, U+301C, U+2024, U+2027, U+30FB, U+2219) | `1,2구역`, `1∼2구역`, `1․2구역` | `1,나구역`, `1∼나구역`, `1․나구역` |
| A word with `&`, if KT → 케이티 | `KT&G는` | `케이티&G는` |
| A name that's split by HTML or a quote | `한빛&nbsp;회관은`, `한빛<br>회관은`, `「한빛」 회관은` | 누리 and 센터는, not 누리홀은 |
| A longer word that's partly bold | `**부**회관은`, `**한빛**은행은` | `**부**센터는`, and `**누리**은행은` with a note on 은행은 |
| A particle past a quote that faces the wrong way, or past other brackets | `“회관“은`, `회관【1】은`, `회관＜3층＞은` | The name is renamed, and 은 stays. |
| A contract's party 을, which looks like both forms | `운영위원회(을)를` | `주민운영단(을)를` |
