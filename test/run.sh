#!/bin/sh
# Tries the built program, $PROGRAM, on real files and pipes. It runs in an empty folder.
set -eu

expect() {
  [ "$1" = "$2" ] || { echo "expected '$2', but got '$1'"; exit 1; }
}

printf 'keyword\tShoes\tred shoes\nkeyword\tShoes\tshoes\nexclusion\tShoes\tcheap\n' > shop.tsv
"$PROGRAM" init ads
expect "$("$PROGRAM" add ads shop.tsv)" 'added 3'

# Both ends of this pipe use the index, and neither may wait for the other.
expect "$("$PROGRAM" list ads | grep red | "$PROGRAM" remove ads)" 'removed 1'
expect "$("$PROGRAM" list ads)" "$(printf 'exclusion\tShoes\tcheap\nkeyword\tShoes\tshoes')"

# A name that isn't UTF-8 is refused, as it is in a line.
expect "$("$PROGRAM" rename ads Shoes "$(printf 'Caf\351')" 2>&1 || echo "exit $?")" \
  "$(printf 'kwindex: NEW: the campaign is blank or has a control character\nexit 2')"

# A caller can wait for each answer before it sends the next phrase, and change the index between.
mkfifo phrases answers
"$PROGRAM" search-lines ads < phrases > answers &
exec 3> phrases 4< answers
ask() {
  echo "$1" >&3
  while read -r line <&4 && [ -n "$line" ]; do echo "$line"; done
}

expect "$(ask 'blue shoes')" "$(printf 'match\tShoes\tshoes')"
expect "$(printf 'exclusion\tShoes\tblue\n' | "$PROGRAM" add ads)" 'added 1'
expect "$(ask 'blue shoes')" "$(printf 'blocked\tShoes\tshoes\tblue')"
exec 3>&-
wait $!

# These answers come to more than one turn's worth.
seq 1000 | awk '{ print "keyword\tcampaign " $1 "\tboots" }' | "$PROGRAM" add ads > /dev/null
seq 500 | sed 's/$/ boots/' | "$PROGRAM" search-lines ads > many
expect "$(grep -c '^match' many) $(grep -c '^$' many)" '500000 500'

# There's no limit on how many words a set has, or on how long one is.
many_words=$(seq 200000 | tr '\n' ' ')
long_word=$(head -c 5000000 /dev/zero | tr '\0' z)
printf 'keyword\tLong\t%s\n' "$many_words" "$long_word" > long.tsv
expect "$("$PROGRAM" add ads long.tsv)" 'added 2'
expect "$(printf '%s\n' "$many_words $long_word" | "$PROGRAM" search-lines ads | grep -c Long)" 2
expect "$(printf '%s\n' "${many_words#1 }" | "$PROGRAM" search-lines ads)" ''
expect "$("$PROGRAM" remove ads long.tsv)" 'removed 2'
expect "$("$PROGRAM" check ads)" ok

# Nor on how long a run of signs is. These would take hours if each sign read the whole run.
signs=$(head -c 5000000 /dev/zero | tr '\0' +)
printf 'keyword\tSigns\t%s\n' "c$signs" "d${signs}e" > signs.tsv
expect "$("$PROGRAM" add ads signs.tsv --no-refile)" 'added 2'
expect "$(printf '%s\n' "c$signs é${signs}d,e" | "$PROGRAM" search-lines ads | grep -c Signs)" 2
expect "$(printf '%s\n' "c${signs}d" | "$PROGRAM" search-lines ads)" ''
expect "$("$PROGRAM" remove ads signs.tsv --no-refile)" 'removed 2'

# Nor on how long a marked set is.
printf 'keyword\tMarked\t%s\n' "\"$many_words\"" "[$many_words]" "[$long_word]" > marked.tsv
expect "$("$PROGRAM" add ads marked.tsv --no-refile)" 'added 3'
expect "$(printf '%s\n' "$many_words" "$long_word" | "$PROGRAM" search-lines ads | grep -c Marked)" 3
expect "$(printf '%s\n' "1 $many_words" | "$PROGRAM" search-lines ads | grep -c Marked)" 1
expect "$(printf '%s\n' "${many_words#1 } 1" | "$PROGRAM" search-lines ads)" ''
expect "$("$PROGRAM" check ads)" ok
expect "$("$PROGRAM" list ads | grep Marked | "$PROGRAM" remove ads --no-refile)" 'removed 3'
