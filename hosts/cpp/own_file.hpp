// A file that can tell whether its name is still its own.
#pragma once

#include <sys/stat.h>

#include <algorithm>
#include <cerrno>
#include <cstdint>
#include <cstdio>
#include <filesystem>
#include <memory>
#include <optional>
#include <span>
#include <system_error>
#include <utility>

namespace takes {

// A file that this program made. A user or another program may rename, delete or replace it at any
// time, so its path may come to lead to another file, or to none.
class OwnFile {
 public:
  // Returns nothing if the name is taken, even if another recorder has only just taken it.
  static std::optional<OwnFile> create(std::filesystem::path path) {
    Stream stream(std::fopen(path.c_str(), "w+bx"));
    if (stream) return OwnFile(std::move(path), std::move(stream));
    if (errno != EEXIST) fail(path);
    return std::nullopt;
  }

  // The path that it was made with.
  const std::filesystem::path &path() const { return path_; }

  void write_at(uint64_t offset, std::span<const std::byte> bytes) {
    if (std::fseek(stream_.get(), offset, SEEK_SET) != 0) fail(path_);
    if (std::fwrite(bytes.data(), 1, bytes.size(), stream_.get()) != bytes.size()) fail(path_);
  }

  // Says whether the path leads to this file's first `size` bytes, in the file itself or a copy.
  // Once the file is closed, no copy counts, since there's nothing to compare it with.
  bool path_leads_to_first(uint64_t size) const {
    struct stat named;
    return stat(path_.c_str(), &named) == 0 && uint64_t(named.st_size) >= size &&
           (identity_ == identity_of(named) || path_leads_to_a_copy(size));
  }

  // Removes the file if it still has its name. Anything else of that name stays, even a link to it.
  void remove() {
    struct stat named;
    if (lstat(path_.c_str(), &named) == 0) {
      if (identity_ == identity_of(named)) std::filesystem::remove(path_);
    } else if (errno != ENOENT && errno != ENOTDIR && errno != ELOOP) {
      fail(path_);
    }
  }

  // Returns the error if it fails. A second call does nothing.
  std::error_code close() {
    if (stream_ && std::fclose(stream_.release()) != 0) return {errno, std::generic_category()};
    return {};
  }

 private:
  struct Close {
    void operator()(std::FILE *stream) const { std::fclose(stream); }
  };

  using Stream = std::unique_ptr<std::FILE, Close>;
  using Identity = std::pair<dev_t, ino_t>;

  OwnFile(std::filesystem::path path, Stream stream)
      : path_(std::move(path)), stream_(std::move(stream)) {
    // A buffer would put off a failure until a later call, when the bytes can't be given again.
    std::setbuf(stream_.get(), nullptr);

    struct stat made;
    if (fstat(fileno(stream_.get()), &made) == 0) identity_ = identity_of(made);
  }

  static Identity identity_of(const struct stat &file) { return {file.st_dev, file.st_ino}; }

  [[noreturn]] static void fail(const std::filesystem::path &path) {
    const int code = errno;
    throw std::system_error(code, std::generic_category(), "can't save " + path.string());
  }

  bool path_leads_to_a_copy(uint64_t size) const {
    const Stream copy(std::fopen(path_.c_str(), "rb"));
    if (!copy || !stream_ || std::fseek(stream_.get(), 0, SEEK_SET) != 0) return false;

    char ours[8192], theirs[sizeof ours];
    for (uint64_t left = size; left > 0;) {
      const size_t part = std::min<uint64_t>(left, sizeof ours);
      if (std::fread(ours, 1, part, stream_.get()) != part) return false;
      if (std::fread(theirs, 1, part, copy.get()) != part) return false;
      if (!std::equal(ours, ours + part, theirs)) return false;
      left -= part;
    }
    return true;
  }

  std::filesystem::path path_;
  Stream stream_;

  // This is best compared while the file is open, since a new one may get its inode after that.
  std::optional<Identity> identity_;
};

}  // namespace takes
