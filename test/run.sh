#!/bin/sh
# Takes the built program, $PROGRAM, through a class's homework. It runs in an empty folder.
set -eu

"$PROGRAM" init class
test -d class/pupils
test "$(stat -c %a class/marking class/.homework)" = "700
700"
