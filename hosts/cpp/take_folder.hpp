// The demo's sink, which saves takes as WAV files.
#pragma once

#include <bit>
#include <cerrno>
#include <cstdio>
#include <filesystem>
#include <memory>
#include <ostream>
#include <string>
#include <system_error>

#include "take_slicer.hpp"

// Writes each pass to disk as it arrives, as a mono WAV file of floats, and tells `report` where
// each take goes in the song.
class TakeFolder : public takes::Sink {
 public:
  TakeFolder(std::filesystem::path folder, uint32_t rate, std::ostream &report)
      : folder_(std::move(folder)), rate_(rate), report_(report) {
    std::filesystem::create_directories(folder_);
  }

  void begin(const takes::Start &) override {
    create();
    write_header(0);
  }

  void audio(std::span<const float> samples) override { write(samples.data(), samples.size_bytes()); }

  void keep(const takes::Take &take) override {
    if (std::fseek(file_.get(), 0, SEEK_SET) != 0) fail();
    write_header((take.lead_in + take.frames + take.lead_out) * sizeof(float));
    if (std::fclose(file_.release()) != 0) fail();
    report_ << path().filename().string() << ": " << take.frames << " frames at " << take.position
            << ", with margins of " << take.lead_in << " and " << take.lead_out << "\n";
  }

  void skip() override {
    file_.reset();
    std::filesystem::remove(path());
    report_ << "skipped a silent pass\n";
  }

 private:
  struct Close {
    void operator()(std::FILE *file) const { std::fclose(file); }
  };

  std::filesystem::path path() const { return folder_ / ("take-" + std::to_string(number_) + ".wav"); }

  [[noreturn]] void fail() const {
    const int code = errno;
    throw std::system_error(code, std::generic_category(), "can't save " + path().string());
  }

  // With "x", a name that's taken is refused, even if another recorder has only just taken it.
  void create() {
    for (;; number_++) {
      file_.reset(std::fopen(path().c_str(), "wbx"));
      if (file_) return;
      if (errno != EEXIST) fail();
    }
  }

  void write(const void *bytes, size_t size) {
    if (std::fwrite(bytes, 1, size, file_.get()) != size) fail();
  }

  void write_header(uint64_t audio_size) {
    static_assert(std::endian::native == std::endian::little);
    if (audio_size > UINT32_MAX - 36) throw std::runtime_error("the take is too long for a WAV file");

    const uint32_t size = audio_size, float_mono = 3 | 1 << 16, four_bytes_of_32_bits = 4 | 32 << 16;
    auto numbers = [&](std::initializer_list<uint32_t> list) { write(list.begin(), 4 * list.size()); };
    write("RIFF", 4);
    numbers({36 + size});
    write("WAVEfmt ", 8);
    numbers({16, float_mono, rate_, 4 * rate_, four_bytes_of_32_bits});
    write("data", 4);
    numbers({size});
  }

  std::filesystem::path folder_;
  uint32_t rate_;
  std::ostream &report_;
  std::unique_ptr<std::FILE, Close> file_;
  int number_ = 1;
};
