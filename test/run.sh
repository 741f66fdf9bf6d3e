#!/bin/sh
# Tries the built program, $PROGRAM, in an empty folder.
set -eu

printf 'old,new\n회관,누리홀\n' > names.csv
printf 'after_consonant,after_vowel,exceptions,followed_by\n으로,로,ㄹ,\n' > particles.csv

echo '「회관」으로 오세요.' | "$PROGRAM" --names names.csv --particles particles.csv > out
echo '「누리홀」로 오세요.' | diff - out
