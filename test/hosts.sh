#!/bin/sh
set -e

# Builds the library for C++, and runs its callers. It runs in the package's folder.
stet build --lib c fair_match.stet -o dist
(cd dist && cc -O2 -c fair_match_rt.c fair_match_try.c)

build() {
  c++ -std=c++17 -O2 -Wall -Wextra -Werror -Idist "hosts/cpp/$1.cpp" \
    dist/fair_match_rt.o dist/fair_match_try.o dist/libfair_match.a -pthread -o "dist/$1"
}

build tests
dist/tests

build lobby
dist/lobby > dist/lobby.txt
diff hosts/cpp/lobby.expected dist/lobby.txt

build bench
dist/bench
