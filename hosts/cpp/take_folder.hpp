// The demo's sink, which saves takes as WAV files.
#pragma once

#include <sys/stat.h>

#include <algorithm>
#include <cerrno>
#include <cstdio>
#include <filesystem>
#include <memory>
#include <optional>
#include <ostream>
#include <string>
#include <system_error>

#include "take_slicer.hpp"
#include "wav.hpp"

// Writes each pass to disk as it arrives, as a mono WAV file of floats, and tells `report` where
// each take goes in the song. A call that throws can be repeated, and leaves a file that plays.
// But a take that can't be saved is reported as such, and the repeat of its `keep` does nothing.
// "Save to a folder" in README.md has the rules and their limits.
class TakeFolder : public takes::Sink {
 public:
  TakeFolder(std::filesystem::path folder, uint32_t rate, std::ostream &report)
      : folder_(std::move(folder)), rate_(rate), report_(report) {
    std::filesystem::create_directories(folder_);
    folder_ = std::filesystem::absolute(folder_);  // The working directory may change.
  }

  // If the last pass never got its verdict, its file stays as it is.
  void begin(const takes::Start &) override {
    begun_.reset();
    file_.reset();
    create();
    try {
      write_header(0);
    } catch (...) {
      remove_own_file();  // The repeat makes another.
      throw;
    }
    audio_size_ = 0;
    loss_.clear();
    direct_pass_ = {};
    begun_ = pass().id;
  }

  // The size only grows once the whole block is saved, so a repeat writes over any part that was.
  void audio(std::span<const float> samples) override {
    require_begun();
    const uint64_t new_size = audio_size_ + samples.size_bytes();
    if (new_size > takes::wav::max_audio_size) {
      throw std::runtime_error("the take is too long for a WAV file");
    }

    write_at(takes::wav::header_size + audio_size_, std::as_bytes(samples));
    write_header(new_size);
    audio_size_ = new_size;
  }

  void keep(const takes::Take &take) override {
    if (pass().is_given_up && !has_begun()) return;  // It's the repeat of a call that threw, below.
    require_begun();
    if (!name_leads_to(take)) loss_ = std::make_error_code(std::errc::io_error);
    if (file_ && std::fclose(file_.release()) != 0) loss_.assign(errno, std::generic_category());

    report_ << (loss_ ? "not saved as " : "") + path().filename().string() << ": " << take.frames
            << " frames at " << take.position << ", with margins of " << take.lead_in << " and "
            << take.lead_out << "\n";
    if (loss_) report_.flush();  // The error may end the recorder.
    begun_.reset();

    if (loss_) {
      pass().is_given_up = true;
      throw std::system_error(loss_, "the take wasn't saved as " + path().string());
    }
  }

  void skip() override {
    require_begun();
    remove_own_file();
    report_ << "skipped a silent pass\n";
    file_.reset();
    begun_.reset();
  }

 private:
  struct Close {
    void operator()(std::FILE *file) const { std::fclose(file); }
  };

  std::filesystem::path path() const { return folder_ / ("take-" + std::to_string(number_) + ".wav"); }

  [[noreturn]] void fail() const {
    const int code = errno;
    throw std::system_error(code, std::generic_category(), "can't save " + path().string());
  }

  // Calls that come from no drain can't be told apart, so they're taken to be about one pass.
  takes::Pass &pass() { return takes::current_pass ? *takes::current_pass : direct_pass_; }

  bool has_begun() { return begun_ == pass().id; }

  void require_begun() {
    if (has_begun()) return;
    throw std::system_error(std::make_error_code(std::errc::invalid_argument),
                            "the sink on " + folder_.string() + " didn't begin this pass");
  }

  // With "x", a name that's taken is refused, even if another recorder has only just taken it.
  void create() {
    for (;; number_++) {
      file_.reset(std::fopen(path().c_str(), "w+bx"));
      if (file_) break;
      if (errno != EEXIST) fail();
    }

    // A buffer would put off a failure until a later call, when the audio can't be given again.
    std::setbuf(file_.get(), nullptr);
  }

  // This is best asked while the file is open, since a new one may get its inode after that.
  bool is_own_file(const struct stat &named) {
    if (file_ && fstat(fileno(file_.get()), &own_) != 0) return false;
    return own_.st_dev == named.st_dev && own_.st_ino == named.st_ino;
  }

  bool name_leads_to(const takes::Take &take) {
    // Some of the audio may have been drained into another kind of sink.
    if (audio_size_ < (take.lead_in + take.frames + take.lead_out) * sizeof(float)) return false;

    struct stat named;
    return stat(path().c_str(), &named) == 0 &&
           uint64_t(named.st_size) >= takes::wav::header_size + audio_size_ &&
           (is_own_file(named) || name_leads_to_a_copy());
  }

  // A copy that was made after the last write is as good as the file.
  bool name_leads_to_a_copy() {
    const std::unique_ptr<std::FILE, Close> copy(std::fopen(path().c_str(), "rb"));
    if (!copy || !file_ || std::fseek(file_.get(), 0, SEEK_SET) != 0) return false;

    char ours[8192], theirs[sizeof ours];
    for (uint64_t left = takes::wav::header_size + audio_size_; left > 0;) {
      const size_t size = std::min<uint64_t>(left, sizeof ours);
      if (std::fread(ours, 1, size, file_.get()) != size) return false;
      if (std::fread(theirs, 1, size, copy.get()) != size) return false;
      if (!std::equal(ours, ours + size, theirs)) return false;
      left -= size;
    }
    return true;
  }

  // By now the name may be another take's, or nobody's.
  void remove_own_file() {
    struct stat named;
    if (lstat(path().c_str(), &named) == 0) {
      if (is_own_file(named)) std::filesystem::remove(path());
    } else if (errno != ENOENT && errno != ENOTDIR && errno != ELOOP) {
      fail();
    }
  }

  void write_at(uint64_t offset, std::span<const std::byte> bytes) {
    if (std::fseek(file_.get(), offset, SEEK_SET) != 0) fail();
    if (std::fwrite(bytes.data(), 1, bytes.size(), file_.get()) != bytes.size()) fail();
  }

  void write_header(uint32_t size) {
    const takes::wav::Header header = takes::wav::header(rate_, size);
    write_at(0, std::as_bytes(std::span(header)));
  }

  std::filesystem::path folder_;
  uint32_t rate_;
  std::ostream &report_;
  takes::Pass direct_pass_;
  std::optional<uint64_t> begun_;  // The id of the pass that's open here.
  std::unique_ptr<std::FILE, Close> file_;
  struct stat own_ = {};  // It outlasts the file, for a `keep` that's repeated as the report threw.
  uint64_t audio_size_ = 0;
  std::error_code loss_;  // Why the take can't be saved.
  int number_ = 1;
};
