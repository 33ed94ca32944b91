// The demo's sink, which saves takes as WAV files.
#pragma once

#include <bit>
#include <filesystem>
#include <fstream>
#include <ostream>
#include <string>

#include "take_slicer.hpp"

// Writes each pass to disk as it arrives, as a mono WAV file of floats, and tells `report` where
// each take goes in the song.
class TakeFolder : public takes::Sink {
 public:
  TakeFolder(std::filesystem::path folder, uint32_t rate, std::ostream &report)
      : folder_(std::move(folder)), rate_(rate), report_(report) {
    std::filesystem::create_directories(folder_);
    file_.exceptions(std::ios::failbit | std::ios::badbit);
  }

  void begin(const takes::Start &) override {
    while (std::filesystem::exists(path())) number_++;  // An earlier take is never overwritten.
    file_.open(path(), std::ios::binary);
    write_header(0);
  }

  void audio(std::span<const float> samples) override { write(samples.data(), samples.size_bytes()); }

  void keep(const takes::Take &take) override {
    file_.seekp(0);
    write_header((take.lead_in + take.frames + take.lead_out) * sizeof(float));
    file_.close();
    report_ << path().filename().string() << ": " << take.frames << " frames at " << take.position
            << ", with margins of " << take.lead_in << " and " << take.lead_out << "\n";
  }

  void skip() override {
    file_.close();
    std::filesystem::remove(path());
    report_ << "skipped a silent pass\n";
  }

 private:
  std::filesystem::path path() const { return folder_ / ("take-" + std::to_string(number_) + ".wav"); }

  void write(const void *bytes, size_t size) { file_.write(static_cast<const char *>(bytes), size); }

  void write_header(uint64_t audio_size) {
    static_assert(std::endian::native == std::endian::little);
    if (audio_size > UINT32_MAX - 36) throw std::runtime_error("the take is too long for a WAV file");

    const uint32_t size = audio_size, float_mono = 3 | 1 << 16, four_bytes_of_32_bits = 4 | 32 << 16;
    auto numbers = [&](std::initializer_list<uint32_t> list) { write(list.begin(), 4 * list.size()); };
    file_ << "RIFF";
    numbers({36 + size});
    file_ << "WAVEfmt ";
    numbers({16, float_mono, rate_, 4 * rate_, four_bytes_of_32_bits});
    file_ << "data";
    numbers({size});
  }

  std::filesystem::path folder_;
  uint32_t rate_;
  std::ostream &report_;
  std::ofstream file_;
  int number_ = 1;
};
