#!/bin/sh
# Tests that README.md shows the first routine and its sheet just as they are.
set -eu

top="$(dirname "$0")/.."

# README.md has to hold all of this file's lines in a row, as an indented block.
expect_shown() {
  case "$(cat "$top/README.md")" in
    *"$(sed 's/^./    &/' "$1")"*) ;;
    *) echo "README.md doesn't show this: $(cat "$1")"; exit 1 ;;
  esac
}

"$PROGRAM" "$top/examples/first.txt" -o first.svg > sheet.txt
test -s sheet.txt
expect_shown "$top/examples/first.txt"
expect_shown sheet.txt
