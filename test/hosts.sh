#!/bin/sh
# Builds the library for C++, and runs the C++ tests, the sample caller and README.md's examples.
set -eu

stet build --lib c coating.stet -o dist/c

compile() {
  c++ -std=c++20 -O1 -Wall -Wextra -Werror -iquote dist/c "hosts/cpp/$1.cpp" dist/c/libcoating.a \
    -pthread -o "dist/$1"
}

for tests in memory_tests wrapper_tests reference_tests; do
  compile "$tests"
  "dist/$tests"
done

compile quote
dist/quote >dist/quote.txt
diff hosts/cpp/quote.expected dist/quote.txt

# README.md's first example is a program, and the others go at the end of its main.
readme_blocks() { sed -n '/^```'"$1"'$/,/^```$/p' README.md | grep -v '^```'; }

{ readme_blocks cpp | grep -v '^}$'; echo '}'; } >dist/example.cpp
c++ -std=c++20 -O2 -Idist/c -Ihosts/cpp dist/example.cpp dist/c/libcoating.a -pthread -o dist/example
dist/example >dist/example.txt
readme_blocks text | diff - dist/example.txt
