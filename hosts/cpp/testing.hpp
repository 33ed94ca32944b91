// What the C++ tests share.
#pragma once

#include <cstdio>
#include <cstdlib>
#include <numeric>
#include <vector>

#include "take_slicer.hpp"

#define EXPECT(condition) ((condition) ? void() : failed(#condition, __FILE__, __LINE__))

inline void failed(const char *condition, const char *file, int line) {
  std::fprintf(stderr, "%s:%d: failed: %s\n", file, line, condition);
  std::exit(1);
}

// Returns samples that count up from `first`, and end with `last`.
inline std::vector<float> counting(int first, int last) {
  std::vector<float> samples(last - first + 1);
  std::iota(samples.begin(), samples.end(), float(first));
  return samples;
}

// A test names just the settings that it cares about, as in `settings({.channels = 2})`.
struct Choices {
  int64_t channels = 1, latency = 0, margin = 0, max_backlog = 64;
};

// Record has no reach, and only digital silence is skipped.
inline takes::Settings settings(const Choices &chosen = {}) {
  return {.channels = chosen.channels, .latency = chosen.latency, .margin = chosen.margin,
          .reach_back = 0, .silence_level = 0.0f, .max_backlog = chosen.max_backlog};
}

// Says whether a drain throws this kind of error. Any other kind is passed on, and fails the test.
template <class Error>
bool drain_throws(takes::Slicer &slicer, takes::Sink &sink) {
  try {
    slicer.drain(sink);
  } catch (const Error &) {
    return true;
  }
  return false;
}
