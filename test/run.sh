#!/bin/sh
# Runs the built program, $PROGRAM, on a real tree with the oddities that Linux allows.
set -eu

# Surveys the tree, saves the report in the file out, and checks the exit code.
survey() {
  expected_code=$1
  shift
  code=0
  "$PROGRAM" --rule rule.json --table aliases.csv "$@" > out 2> err || code=$?
  if [ "$code" != "$expected_code" ]; then
    echo "$*: expected exit code $expected_code, but got $code: $(cat out err)"
    exit 1
  fi
}

expect_text() {
  grep -qF -- "$1" out || { echo "expected '$1', but got: $(cat out)"; exit 1; }
}

echo '{}' > rule.json
echo 'path,alias' > aliases.csv
mkdir tree
for letter in c a e b d; do : > "tree/Report $letter.txt"; done

# Each order agrees with the system's own.
survey 0 tree
expect_text 'Report a.txt: no recorded alias, expected REPORT~1.TXT'
survey 0 --order listing tree
expect_text "$(ls -U tree | sed -n 2p): no recorded alias, expected REPORT~2.TXT"
survey 0 --order inode tree
expect_text "$(ls -i tree | sort -n | sed -n '2s/^ *[0-9]* //p'): no recorded alias, expected REPORT~2.TXT"

# Links and pipes take aliases too, and a Latin-1 name matches a Latin-1 table.
ln -s . 'tree/Report loop.txt'
mkfifo 'tree/Report pipe.txt'
: > "$(printf 'tree/Report \374\n.txt')"
printf '"Report \374\n.txt",REPORT~1.TXT\n' >> aliases.csv
survey 0 tree
expect_text 'Report pipe.txt: no recorded alias, expected REPORT~7.TXT'
expect_text '1. Report <fc><U+000a>.txt -> REPORT~1.TXT'

printf 'Report loop.txt/Some file,SOMEFI~1\n' >> aliases.csv
survey 3 tree
expect_text "Report loop.txt: the table has files below it, but links aren't followed"

# A pipe or a link with a settings file's name is reported, and not read.
mkfifo tree/pipe.ini
echo 'x=REPORT~1.TXT' > outside.ini
ln -s ../outside.ini tree/link.ini
survey 3 tree
expect_text '  pipe.ini: '
expect_text '  link.ini: '

# The registry editor writes UTF-16.
{ printf '\377\376'; printf '"File"="D:\\\\TRADE\\\\REPORT~1.TXT"\r\n' | iconv -f ascii -t utf-16le; } > tree/old.reg
survey 1 --root 'D:\TRADE' tree
expect_text 'old.reg:1: D:\\TRADE\\REPORT~1.TXT'
expect_text 'expected to open Report a.txt'
