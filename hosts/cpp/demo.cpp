// A small recorder, with a simulated musician in place of the sound device. It saves each take as a
// WAV file in the folder that it's given, and prints where the take goes in the song.
#include <algorithm>
#include <bit>
#include <cmath>
#include <deque>
#include <filesystem>
#include <fstream>
#include <iostream>
#include <numbers>
#include <string>

#include "take_slicer.hpp"

namespace {

constexpr int64_t rate = 48000, block_frames = 256, latency = 611;
constexpr int64_t beat = rate / 2, bar = 4 * beat;

// Writes each pass to disk as it arrives, as a mono WAV file of floats.
class TakeFolder : public takes::Sink {
 public:
  explicit TakeFolder(std::filesystem::path folder) : folder_(std::move(folder)) {
    std::filesystem::create_directories(folder_);
    file_.exceptions(std::ios::failbit | std::ios::badbit);
  }

  void begin(const takes::Start &) override {
    while (std::filesystem::exists(path())) number_++;  // An earlier take is never overwritten.
    file_.open(path(), std::ios::binary);
    write_header(0);
  }

  void audio(std::span<const float> samples) override { write(samples.data(), samples.size_bytes()); }

  void keep(const takes::Take &take) override {
    file_.seekp(0);
    write_header((take.lead_in + take.frames + take.lead_out) * sizeof(float));
    file_.close();
    std::cout << path().filename().string() << ": " << take.frames << " frames at " << take.position
              << ", with margins of " << take.lead_in << " and " << take.lead_out << "\n";
  }

  void skip() override {
    file_.close();
    std::filesystem::remove(path());
    std::cout << "skipped a silent pass\n";
  }

 private:
  std::filesystem::path path() const { return folder_ / ("take-" + std::to_string(number_) + ".wav"); }

  void write(const void *bytes, size_t size) { file_.write(static_cast<const char *>(bytes), size); }

  void write_header(uint64_t audio_size) {
    static_assert(std::endian::native == std::endian::little);
    if (audio_size > UINT32_MAX - 36) throw std::runtime_error("the take is too long for a WAV file");

    const uint32_t size = audio_size, float_mono = 3 | 1 << 16, four_bytes_of_32_bits = 4 | 32 << 16;
    auto numbers = [&](std::initializer_list<uint32_t> list) { write(list.begin(), 4 * list.size()); };
    file_ << "RIFF";
    numbers({36 + size});
    file_ << "WAVEfmt ";
    numbers({16, float_mono, rate, 4 * rate, four_bytes_of_32_bits});
    file_ << "data";
    numbers({size});
  }

  std::filesystem::path folder_;
  std::ofstream file_;
  int number_ = 1;
};

// A note that's plucked on each beat.
float note_at(int64_t position) {
  double seconds = double(position % beat) / rate;
  return float(0.5 * std::exp(-12 * seconds) * std::cos(2 * std::numbers::pi * 220 * seconds));
}

void record_session(const std::filesystem::path &folder) {
  TakeFolder disk(folder);
  takes::Slicer slicer({
      .channels = 1,
      .latency = latency,
      .margin = rate / 100,
      .reach_back = 2 * rate,
      .silence_level = 0.001f,
      .max_backlog = block_frames,
  });

  // The musician plays in time with what they hear, and it reaches the input `latency` frames late.
  std::deque<float> on_its_way(latency, 0.0f);
  auto run = [&](int64_t frames, bool is_musician_playing) {
    while (frames > 0) {
      std::vector<float> block(std::min(frames, block_frames));
      int64_t position = slicer.position();
      for (float &sample : block) {
        on_its_way.push_back(is_musician_playing ? note_at(position++) : 0.0f);
        sample = on_its_way.front();
        on_its_way.pop_front();
      }
      slicer.push(block);
      slicer.drain(disk);
      frames -= block.size();
    }
  };

  slicer.set_loop(4 * bar, 6 * bar);
  slicer.jump(4 * bar);
  slicer.play();
  run(3 * beat, true);
  slicer.record();  // The engineer is three beats late.
  run(5 * beat, true);
  run(2 * bar, false);  // The musician sits out the second pass.
  run(3 * bar, true);
  slicer.stop();  // This is halfway through the fourth.
  run(beat, false);
  slicer.finish();
  slicer.drain(disk);
}

}  // namespace

int main(int count, char **arguments) {
  if (count != 2) {
    std::cerr << "usage: demo FOLDER\n";
    return 2;
  }

  try {
    record_session(arguments[1]);
  } catch (const std::exception &error) {
    std::cerr << "demo: " << error.what() << "\n";
    return 1;
  }
}
