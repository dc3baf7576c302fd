#!/bin/sh
# Tries the built program, $PROGRAM, on real files and pipes. It runs in an empty folder.
set -eu

expect() {
  [ "$1" = "$2" ] || { echo "expected '$2', but got '$1'"; exit 1; }
}

printf 'keyword\tShoes\tred shoes\nkeyword\tShoes\tshoes\nexclusion\tShoes\tcheap\n' > shop.tsv
"$PROGRAM" init ads
expect "$("$PROGRAM" add ads shop.tsv)" 'added 3'

# Both ends of this pipe use the index, and neither may wait for the other.
expect "$("$PROGRAM" list ads | grep red | "$PROGRAM" remove ads)" 'removed 1'
expect "$("$PROGRAM" list ads)" "$(printf 'exclusion\tShoes\tcheap\nkeyword\tShoes\tshoes')"
