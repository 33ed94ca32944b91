// Tests the demo's sink on a disk that fills up. It works in the folder that it's given.
#include <sys/resource.h>

#include <csignal>
#include <cstdlib>
#include <cstring>
#include <fstream>
#include <numeric>
#include <sstream>

#include "take_folder.hpp"

#define EXPECT(condition) ((condition) ? void() : failed(#condition, __LINE__))

namespace {

constexpr size_t header_size = 44;

void failed(const char *condition, int line) {
  std::fprintf(stderr, "take_folder_tests.cpp:%d: failed: %s\n", line, condition);
  std::exit(1);
}

// Returns false if the drain threw. While it runs, no file can grow beyond `room` bytes.
bool try_drain(takes::Slicer &slicer, takes::Sink &sink, rlim_t room) {
  rlimit usual;
  EXPECT(getrlimit(RLIMIT_FSIZE, &usual) == 0);
  const rlimit small = {room, usual.rlim_max};
  EXPECT(setrlimit(RLIMIT_FSIZE, &small) == 0);
  bool has_thrown = false;
  try {
    slicer.drain(sink);
  } catch (const std::system_error &) {
    has_thrown = true;
  }
  EXPECT(setrlimit(RLIMIT_FSIZE, &usual) == 0);
  return !has_thrown;
}

std::string contents(const std::filesystem::path &path) {
  std::ostringstream bytes;
  bytes << std::ifstream(path, std::ios::binary).rdbuf();
  return bytes.str();
}

// Returns the audio that a player would find in a WAV file, which is as much as its header says.
std::string playable(const std::string &wav) {
  if (wav.size() < header_size) return "";
  uint32_t size;
  std::memcpy(&size, &wav[header_size - 4], 4);
  EXPECT(header_size + size <= wav.size());
  return wav.substr(header_size, size);
}

std::string as_bytes(std::span<const float> samples) {
  return {reinterpret_cast<const char *>(samples.data()), samples.size_bytes()};
}

std::vector<float> counting(size_t count) {
  std::vector<float> samples(count);
  std::iota(samples.begin(), samples.end(), 1.0f);
  return samples;
}

void a_full_disk_leaves_a_take_that_plays(const std::filesystem::path &folder) {
  std::filesystem::remove_all(folder);
  std::ostringstream report;
  TakeFolder disk(folder, 48000, report);
  takes::Slicer slicer({1, 0, 0, 0, 0.0f, 4096});
  const std::vector<float> input = counting(4096);
  const rlim_t room = header_size + 5000;
  slicer.record();
  slicer.play();
  slicer.push(input);
  slicer.finish();
  EXPECT(!try_drain(slicer, disk, room));

  // The wrapper hands out 1,024 frames at a time, and there was room for the first lot.
  EXPECT(playable(contents(folder / "take-1.wav")) == as_bytes(std::span(input).first(1024)));

  slicer.drain(disk);
  EXPECT(playable(contents(folder / "take-1.wav")) == as_bytes(input));
}

}  // namespace

int main(int count, char **arguments) {
  EXPECT(count == 2);
  std::signal(SIGXFSZ, SIG_IGN);
  a_full_disk_leaves_a_take_that_plays(arguments[1]);
}
