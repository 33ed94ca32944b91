// A small recorder, with a simulated musician in place of the sound device. It saves each take as a
// WAV file in the folder that it's given, and prints where the take goes in the song.
#include <algorithm>
#include <cmath>
#include <deque>
#include <filesystem>
#include <iostream>
#include <numbers>

#include "take_folder.hpp"
#include "take_slicer.hpp"

namespace {

constexpr int64_t rate = 48000, block_frames = 256, latency = 611;
constexpr int64_t beat = rate / 2, bar = 4 * beat;

// A note that's plucked on each beat.
float note_at(int64_t position) {
  double seconds = double(position % beat) / rate;
  return float(0.5 * std::exp(-12 * seconds) * std::cos(2 * std::numbers::pi * 220 * seconds));
}

void record_session(const std::filesystem::path &folder) {
  TakeFolder disk(folder, rate, std::cout);
  takes::Slicer slicer({
      .channels = 1,
      .latency = latency,
      .margin = rate / 100,
      .reach_back = 2 * rate,
      .silence_level = 0.001f,
      .max_backlog = block_frames,
  });

  // The musician plays in time with what they hear, and it reaches the input `latency` frames late.
  std::deque<float> on_its_way(latency, 0.0f);
  auto run = [&](int64_t frames, bool is_musician_playing) {
    while (frames > 0) {
      std::vector<float> block(std::min(frames, block_frames));
      int64_t position = slicer.position();
      for (float &sample : block) {
        on_its_way.push_back(is_musician_playing ? note_at(position++) : 0.0f);
        sample = on_its_way.front();
        on_its_way.pop_front();
      }
      slicer.push(block);
      slicer.drain(disk);
      frames -= block.size();
    }
  };

  slicer.set_loop(4 * bar, 6 * bar);
  slicer.jump(4 * bar);
  slicer.play();
  run(3 * beat, true);
  slicer.record();  // The engineer is three beats late.
  run(5 * beat, true);
  run(2 * bar, false);  // The musician sits out the second pass.
  run(3 * bar, true);
  slicer.stop();  // This is halfway through the fourth.
  run(beat, false);
  slicer.finish();
  slicer.drain(disk);
}

}  // namespace

int main(int count, char **arguments) {
  if (count != 2) {
    std::cerr << "usage: demo FOLDER\n";
    return 2;
  }

  try {
    record_session(arguments[1]);
    if (!std::cout.flush()) throw std::runtime_error("can't print where the takes go");
  } catch (const std::exception &error) {
    std::cerr << "demo: " << error.what() << "\n";
    return 1;
  }
}
