#!/bin/sh
set -e

# Builds the library for C++, and runs its callers. It runs in the package's folder.
stet build --lib c fair_match.stet -o dist
(cd dist && cc -O2 -c fair_match_rt.c fair_match_try.c)

build() {
  c++ "-std=${2:-c++17}" -O2 -Wall -Wextra -Werror -Idist "hosts/cpp/$1.cpp" \
    dist/fair_match_rt.o dist/fair_match_try.o dist/libfair_match.a -pthread -o "dist/$1"
}

# Whether a caller compiles that makes this call on a player's pings.
compiles() {
  echo "using namespace fair_match; void add(Player& player) { player.pings.$1; }" |
    c++ "-std=$2" -fsyntax-only -Idist -include hosts/cpp/fair_match.hpp -x c++ -
}

for standard in c++17 c++20; do
  build tests $standard
  dist/tests

  compiles 'emplace_back(ping(900))' $standard
  for call in 'emplace_back(900)' 'push_back(Ping(900))'; do
    if compiles "$call" $standard 2> /dev/null; then
      echo "pings.$call shouldn't compile as $standard"
      exit 1
    fi
  done
done

build out_of_memory
dist/out_of_memory

build lobby
dist/lobby > dist/lobby.txt
diff hosts/cpp/lobby.expected dist/lobby.txt

build bench
dist/bench
