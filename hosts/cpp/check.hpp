// Ends a test program, and says where, if a condition is false or a call doesn't throw.
#pragma once

#include <cstdio>
#include <cstdlib>
#include <source_location>

[[noreturn]] inline void fail(const char* expected,
                              std::source_location where = std::source_location::current()) {
  std::fprintf(stderr, "%s:%u: failed: %s\n", where.file_name(), where.line(), expected);
  std::exit(1);
}

#define CHECK(condition)                \
  do {                                  \
    if (!(condition)) fail(#condition); \
  } while (false)

// Returns what the call threw. An exception of another type goes on to the caller.
template <class Error>
Error check_throws(auto call, std::source_location where = std::source_location::current()) {
  try {
    call();
  } catch (const Error& error) {
    return error;
  }

  fail("the call throws", where);
}
