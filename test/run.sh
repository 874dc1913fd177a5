#!/bin/sh
# Tries each command of the built program, $PROGRAM, in an empty folder.
set -eu

square() {
  printf 'P7\nWIDTH %s\nHEIGHT %s\nDEPTH 4\nMAXVAL 255\nTUPLTYPE RGB_ALPHA\nENDHDR\n' "$1" "$1"
  head -c $(($1 * $1 * 4)) /dev/urandom
}

"$PROGRAM" --help | grep -q usage
"$PROGRAM" atlas init --width 8 --height 4
test "$(wc -c < atlas/sheet-8.rgba)" = 128
test "$("$PROGRAM" atlas list)" = ""

# A wider sheet and a new index keep the permissions of those that they replace.
chmod 640 atlas/*
{ square 16; square 32; } > pen.pam
"$PROGRAM" atlas save pen.pam > /dev/null
test "$(stat -c %a atlas/* | sort -u)" = 640
"$PROGRAM" atlas export pen | cmp - pen.pam
"$PROGRAM" atlas hold < /dev/null | cmp - atlas/index.json

# A picture's key in the index is the SHA-256 of its file. Names needn't be plain.
for name in 'two words' 'café'; do
  square 4 > "$name.pam"
  "$PROGRAM" atlas save "$name.pam" > /dev/null
  grep -q "$(sha256sum < "$name.pam" | cut -c 1-64)" atlas/index.json
  "$PROGRAM" atlas export "$name" | cmp - "$name.pam"
  "$PROGRAM" atlas remove "$name" | grep -q 'removed 1 icon'
done

# The index is JSON, so it can't have a name that isn't UTF-8.
latin1=$(printf 'caf\351.pam')
square 4 > "$latin1"
"$PROGRAM" atlas save "$latin1" 2>&1 | grep -q 'needs a name that can be printed'

"$PROGRAM" atlas reclaim | grep -q '1 icon and 2 pictures'
test "$("$PROGRAM" atlas check)" = "checked 2 pictures"

# A short sheet is restored in place, with no holes. A missing one gets the index's permissions.
sheet=$(echo atlas/sheet-*.rgba)
size=$(wc -c < "$sheet")
truncate -s 1002 "$sheet"
cp "$sheet" surviving
test "$("$PROGRAM" atlas check 2> /dev/null)" = "pen is damaged"
"$PROGRAM" atlas reclaim 2> warning > /dev/null
grep -q shorter warning
{ cat surviving; head -c $((size - 1002)) /dev/zero; } | cmp - "$sheet"
test $(($(stat -c '%b * %B' "$sheet"))) -ge "$size"

rm "$sheet"
"$PROGRAM" atlas save pen.pam 2> warning > /dev/null
grep -q missing warning
test "$(stat -c %a atlas/* | sort -u)" = 640
"$PROGRAM" atlas export pen | cmp - pen.pam

# A limit on the size of a file stands in for a full disk. What was added is given back.
with_little_room() (
  trap '' XFSZ
  ulimit -f 100
  "$PROGRAM" "$@" 2>&1 | grep -q 'too large'
)

with_little_room small init --width 1000 --height 1000
test -z "$(ls small)"
"$PROGRAM" small init --width 200 --height 8 --padding 0
"$PROGRAM" small save pen.pam > /dev/null
cp -a small before
for side in 200 201; do
  square $side > large.pam
  with_little_room small save large.pam
  diff -r small before
done

with_little_room small compact --width 9000
diff -r small before
