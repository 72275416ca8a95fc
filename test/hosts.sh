#!/bin/sh
# Builds the library for C, and runs the C programs against it. It runs in the package's folder.
set -eu

stet build --lib c playout.stet -o dist/c

compile() {
  cc -O2 -Wall -Wextra -Werror -iquote dist/c "hosts/c/$1.c" dist/c/libplayout.a -pthread -o "dist/$1"
}

# README.md shows the first program and what it prints.
shown() { sed -n "/^\`\`\`$1\$/,/^\`\`\`\$/p" README.md | sed '1d;$d'; }

compile first
dist/first > dist/first.log
shown c | diff - hosts/c/first.c
shown text | diff - dist/first.log

compile daemon
dist/daemon > dist/daemon.log 2>&1
diff hosts/c/daemon.expected dist/daemon.log

compile tests
dist/tests
