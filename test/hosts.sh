#!/bin/sh
# Builds the library for C, and runs the C programs against it. It runs in the package's folder.
set -eu

stet build --lib c playout.stet -o dist/c

compile() {
  cc -O2 -Wall -Wextra -Werror -iquote dist/c "hosts/c/$1.c" dist/c/libplayout.a -pthread -o "dist/$1"
}

compile daemon
dist/daemon > dist/daemon.log 2>&1
diff hosts/c/daemon.expected dist/daemon.log

compile tests
dist/tests
