#!/bin/sh
# Tries the built program, $PROGRAM, in an empty folder.
set -eu

printf 'old,new\n회관,누리홀\n' > names.csv
printf 'after_consonant,after_vowel,exceptions,followed_by\n으로,로,ㄹ,\n' > particles.csv

echo '「회관」으로 오세요.' | "$PROGRAM" --names names.csv --particles particles.csv > out
echo '「누리홀」로 오세요.' | diff - out

josa() { "$PROGRAM" --names names.csv --particles particles.csv "$@"; }

exits_with() {
  expected=$1
  shift
  code=0
  "$@" || code=$?
  [ "$code" -eq "$expected" ]
}

# A link to a table, or to a document that's already named, is refused.
echo '회관으로' > notice.txt
ln -s names.csv soft.txt
ln notice.txt hard.txt
exits_with 2 josa notice.txt soft.txt
exits_with 2 josa notice.txt hard.txt
echo '회관으로' | diff - notice.txt
printf 'old,new\n회관,누리홀\n' | diff - names.csv

# Input that can't be read isn't taken for an empty document.
exits_with 2 josa < .

# Lost output is an error, but the documents are saved first.
if [ -w /dev/full ]; then
  exits_with 3 josa < notice.txt > /dev/full
  exits_with 3 josa notice.txt > /dev/full
  echo '누리홀로' | diff - notice.txt
fi

# So are lost notes, which are all that shows where a name was left.
if [ -w /dev/full ]; then
  echo '회관으로 회관장' > noted.txt
  exits_with 3 josa < noted.txt > out 2> /dev/full
  exits_with 3 josa --dry-run noted.txt > out 2> /dev/full
  exits_with 0 josa notice.txt > out 2> /dev/full
  exits_with 3 josa noted.txt > out 2> /dev/full
  echo '누리홀로 회관장' | diff - noted.txt
fi
