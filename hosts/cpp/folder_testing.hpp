// What the tests of the demo's sink share.
#pragma once

#include <fcntl.h>
#include <sys/resource.h>
#include <unistd.h>

#include <csignal>
#include <cstring>
#include <fstream>
#include <map>
#include <sstream>

#include "take_folder.hpp"
#include "testing.hpp"

namespace fs = std::filesystem;

// This isn't taken from wav.hpp, so that a mistake there shows.
constexpr size_t header_size = 44;

// Returns what the call threw, or "". While it runs, no file can grow beyond `room` bytes.
std::string error_of(auto call, rlim_t room = RLIM_INFINITY) {
  std::signal(SIGXFSZ, SIG_IGN);
  rlimit usual;
  EXPECT(getrlimit(RLIMIT_FSIZE, &usual) == 0);
  const rlimit small = {std::min(room, usual.rlim_cur), usual.rlim_max};
  EXPECT(setrlimit(RLIMIT_FSIZE, &small) == 0);
  std::string message;
  try {
    call();
  } catch (const std::system_error &error) {
    message = error.what();
  }
  EXPECT(setrlimit(RLIMIT_FSIZE, &usual) == 0);
  return message;
}

// If this is set, the next close of a written file fails, and leaves it with this many bytes, as on
// a network disk that's over its quota. It takes linking with --wrap=fclose.
inline std::optional<off_t> size_after_failed_close;

extern "C" int __real_fclose(std::FILE *file);

extern "C" int __wrap_fclose(std::FILE *file) {
  const bool is_written = (fcntl(fileno(file), F_GETFL) & O_ACCMODE) != O_RDONLY;
  if (!size_after_failed_close || !is_written) return __real_fclose(file);

  EXPECT(ftruncate(fileno(file), *size_after_failed_close) == 0);
  size_after_failed_close.reset();
  __real_fclose(file);
  errno = EDQUOT;
  return EOF;
}

inline std::string contents(const fs::path &path) {
  std::ostringstream bytes;
  bytes << std::ifstream(path, std::ios::binary).rdbuf();
  return bytes.str();
}

// Returns the audio that a player would find in a WAV file, which is as much as its header says.
inline std::string playable(const std::string &wav) {
  if (wav.size() < header_size) return "";
  uint32_t size;
  std::memcpy(&size, &wav[header_size - 4], 4);
  EXPECT(header_size + size <= wav.size());
  return wav.substr(header_size, size);
}

inline std::string bytes_of(std::span<const float> samples) {
  return {reinterpret_cast<const char *>(samples.data()), samples.size_bytes()};
}

// Each file's path and contents. A link has its target in place of contents.
using Files = std::map<fs::path, std::string>;

inline Files files_in(const fs::path &folder) {
  Files files;
  for (const auto &entry : fs::recursive_directory_iterator(folder)) {
    if (entry.is_symlink()) {
      files[entry] = fs::read_symlink(entry);
    } else if (entry.is_regular_file()) {
      files[entry] = contents(entry);
    }
  }
  return files;
}

// Empties the folder, and makes it the working directory.
inline void start_in(const fs::path &top) {
  fs::remove_all(top);
  fs::create_directories(top);
  fs::current_path(top);
}
