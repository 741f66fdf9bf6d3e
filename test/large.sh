#!/bin/sh
# Runs large and awkward documents through the built program, $PROGRAM.
set -eu

repeat() {
  awk -v count="$1" -v text="$2" 'BEGIN { for (i = 0; i < count; i++) printf "%s", text }'
}

# A long document, one long line, one long word, asides that nest deeply, a line of names that run
# on, a long row of asides on one unchanged word, a long row of dots that ends a quotation, a long
# address, angle brackets that nest deeply, a long chain of wrapped names, a very wide gap, and a
# line of cited names, the last of them past a long row of quotes.
write_document() {
  repeat 100000 "다음 달부터 「$1」$2 오전 아홉 시에 문을 엽니다.\n"
  repeat 100000 "$1$2 "
  echo
  repeat 20000 회관
  echo
  repeat 50000 "$1("
  repeat 50000 ')'
  echo "$2"
  repeat 50000 '회관 1호실인 '
  echo
  printf 본관
  repeat 50000 "($1)"
  echo 은
  printf '‘%s' "$1"
  repeat 500000 .
  echo "’$2"
  repeat 100000 회관/
  echo 안내.hwp
  repeat 50000 "$1<"
  repeat 50000 '>'
  echo 은
  repeat 50000 '1호실 회관\n'
  echo 1호실 회관
  repeat 500000 ' '
  repeat 500000 '*'
  echo 1호실
  repeat 50000 '옛 회관은 '
  printf '(구 '
  repeat 500000 「
  echo 회관은
}

{
  printf 'old,new\n회관,센터\n'
  awk 'BEGIN { for (i = 1; i <= 10000; i++) printf "회관 %d호실,센터 %d호\n", i, i }'
} > names.csv
printf 'after_consonant,after_vowel,exceptions,followed_by\n은,는,,\n' > particles.csv
write_document 센터 는 > expected.txt

for option in '' --any-spacing; do
  write_document 회관 은 > notice.txt
  "$PROGRAM" --names names.csv --particles particles.csv $option notice.txt > changes 2> notes
  cmp expected.txt notice.txt
  [ "$(wc -l < changes)" -eq 350001 ]
  [ "$(wc -l < notes)" -eq 270003 ]
done

# A file's name whose parentheses nest deeply, escaped asides that do, a long code, a line of cited
# variants and a long chain of wrapped ones.
write_kept_names() {
  repeat 50000 '회관('
  repeat 50000 ')'
  echo .hwp
  repeat 50000 "$1"'\\['
  repeat 50000 '\\]'
  echo "$2"
  repeat 50000 1,
  echo 2구역
  repeat 50000 '옛 마을 회관은 '
  echo
  repeat 50000 '마을\n회관은 '
}

printf 'old,new\n회관,센터\n마을회관,누리홀\n2구역,나구역\n' > names.csv
write_kept_names 회관 은 > notice.txt
"$PROGRAM" --names names.csv --particles particles.csv notice.txt > changes 2> notes
write_kept_names 센터 는 | cmp - notice.txt
[ "$(wc -l < notes)" -eq 150001 ]

# A thousand names of sixty syllables, which differ only in their last three. The argument is the
# size of each word.
write_long_names() {
  awk -v size="$1" 'BEGIN {
    split("가 나 다 라 마 바 사 아 자 차", digits, " ")
    for (number = 0; number < 1000; number++) {
      for (at = 0; at < 60; at++) {
        if (at > 0 && at % size == 0) printf " "
        printf "%s", at < 57 ? "회" : digits[int(number / 10 ^ (59 - at)) % 10 + 1]
      }
      print ""
    }
  }'
}

{
  echo old,new
  write_long_names 3 | sed 's/$/,누리홀/'
} > names.csv
for size in 2 5 60; do write_long_names $size; done | sed 's/$/는/' > notice.txt
repeat 3000 '누리홀은\n' > expected.txt

"$PROGRAM" --names names.csv --particles particles.csv notice.txt > changes 2> notes
[ ! -s changes ]
[ "$(grep -c -e --any-spacing notes)" -eq 3000 ]
"$PROGRAM" --names names.csv --particles particles.csv --any-spacing notice.txt > changes
cmp expected.txt notice.txt
