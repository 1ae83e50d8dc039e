#!/bin/sh
# Builds the library for C++, and runs the C++ tests and the sample caller.
set -eu

stet build --lib c coating.stet -o dist/c

compile() {
  c++ -std=c++20 -O1 -Wall -Wextra -Werror -iquote dist/c "hosts/cpp/$1.cpp" dist/c/libcoating.a \
    -pthread -o "dist/$1"
}

for tests in memory_tests wrapper_tests reference_tests; do
  compile "$tests"
  "dist/$tests"
done

compile quote
dist/quote >dist/quote.txt
diff hosts/cpp/quote.expected dist/quote.txt
