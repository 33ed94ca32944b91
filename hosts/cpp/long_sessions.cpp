// Runs sessions of real size through the built library, checks every sample, and prints the times.
#include <algorithm>
#include <chrono>
#include <cstdio>
#include <cstdlib>
#include <cstring>

#include "take_slicer.hpp"

namespace {

constexpr int64_t rate = 96000, channels = 8, block_frames = 512, latency = 1234;

// The input repeats after this many frames. It's a prime, so audio that's out of place shows.
constexpr int64_t period = 100003;

void expect(bool is_true, const char *what) {
  if (is_true) return;
  std::fprintf(stderr, "failed: %s\n", what);
  std::exit(1);
}

struct Session : takes::Sink {
  Session(int64_t loop_frames, int64_t margin, bool is_silent)
      : loop_frames(loop_frames), margin(margin), input(2 * period * channels) {
    for (size_t i = 0; i < input.size(); i++) input[i] = is_silent ? 0 : 1 + i % (period * channels);
  }

  std::span<const float> input_at(int64_t frame, int64_t frames) const {
    return std::span(input).subspan(frame % period * channels, frames * channels);
  }

  void punch(int64_t start, int64_t end) { has_range = true, take_start = start, take_end = end; }

  int64_t pass_start() const { return latency + (kept + skipped) * loop_frames + take_start; }

  void begin(const takes::Start &start) override {
    expect(start.position == take_start && start.lead_in == margin, "a pass begins with its passage");
    cursor = pass_start() - margin;
  }

  void audio(std::span<const float> samples) override {
    auto played = input_at(cursor, samples.size() / channels);
    expect(std::memcmp(samples.data(), played.data(), samples.size_bytes()) == 0, "audio is unaltered");
    cursor += samples.size() / channels;
  }

  void keep(const takes::Take &take) override {
    expect(take.input_frame == pass_start() && take.frames == take_end - take_start,
           "a take is exactly its passage");
    expect(take.coverage == slicer_Coverage_whole, "a take is called whole");
    expect(cursor == pass_start() + take.frames + margin, "a take has all of its audio");
    kept++;
  }

  void skip() override { skipped++; }

  // Record is pressed as late as it can be, which is ten seconds after Play.
  void run(const char *name, int64_t seconds) {
    auto started = std::chrono::steady_clock::now();
    takes::Slicer slicer({.channels = channels, .latency = latency, .margin = margin,
                          .reach_back = 10 * rate, .silence_level = 0.001f,
                          .max_backlog = block_frames});
    int64_t pushed = 0;
    auto push_until = [&](int64_t end) {
      while (pushed < end) {
        int64_t frames = std::min(block_frames, end - pushed);
        slicer.push(input_at(pushed, frames));
        slicer.drain(*this);
        pushed += frames;
      }
    };

    slicer.set_loop(0, loop_frames);
    if (has_range) slicer.set_punch(take_start, take_end);
    slicer.play();
    push_until(10 * rate);
    slicer.record();
    push_until(seconds * rate);
    slicer.stop();
    push_until(pushed + latency + margin);

    std::chrono::duration<double> taken = std::chrono::steady_clock::now() - started;
    std::printf("%s: %.2f s, %.0f times real time\n", name, taken.count(), seconds / taken.count());
  }

  int64_t loop_frames, margin, kept = 0, skipped = 0, cursor = 0;
  std::vector<float> input;
  bool has_range = false;
  int64_t take_start = 0, take_end = loop_frames;
};

// Records a block with the highest latency, and then one with none, as soon as that's accepted. The
// second take then follows straight on from the first in the input.
struct Rewired : takes::Sink {
  static constexpr int64_t highest = slicer_max_setting_frames, block = 1 << 16;

  void begin(const takes::Start &) override { file.clear(); }
  void audio(std::span<const float> samples) override {
    file.insert(file.end(), samples.begin(), samples.end());
  }

  void keep(const takes::Take &take) override {
    expect(take.position == kept * block && take.input_frame == highest + kept * block,
           "a take is placed by its own latency");
    expect(file == std::vector<float>(block, kept + 1), "a take has its own audio");
    kept++;
  }

  void skip() override {}

  void run() {
    takes::Slicer slicer({.channels = 1, .latency = latency, .margin = 0, .reach_back = 0,
                          .silence_level = 0.001f, .max_backlog = block});
    auto push = [&](int64_t blocks, float sample) {
      const std::vector<float> input(block, sample);
      for (int64_t n = 0; n < blocks; n++) slicer.push(input), slicer.drain(*this);
    };
    auto record_block = [&](float sample) { slicer.record(), slicer.play(), push(1, sample), slicer.stop(); };

    slicer.set_latency(highest);
    record_block(0);
    push(highest / block - 1, 0);
    push(1, 1);
    slicer.set_latency(0);
    record_block(2);
    slicer.drain(*this);
  }

  std::vector<float> file;
  int64_t kept = 0;
};

}  // namespace

int main() {
  Session looped(8 * rate, 960, false);
  looped.run("two hours of an eight-second loop", 7200);
  expect(looped.kept == 900 && looped.skipped == 0, "every pass is kept");

  Session concert(7 * 3600 * rate, 960, false);
  concert.run("one take of seven hours, which is over 2^31 frames", 7 * 3600);
  expect(concert.kept == 1 && concert.skipped == 0, "the take is kept");

  Session silent(8 * rate, 960, true);
  silent.run("ten minutes of silence", 600);
  expect(silent.kept == 0 && silent.skipped == 75, "every pass is skipped");

  Session stutter(1, 2, false);
  stutter.run("a minute of a one-frame loop", 60);
  expect(stutter.kept == 60 * rate, "every frame is a take");

  Session mended(8 * rate, 960, false);
  mended.punch(3 * rate, 5 * rate);
  mended.run("two hours of punching two seconds in eight", 7200);
  expect(mended.kept == 900 && mended.skipped == 0, "the phrase is kept each time round");

  Session flicker(3, 2, false);
  flicker.punch(1, 2);
  flicker.run("a minute of punching one frame in three", 60);
  expect(flicker.kept == 20 * rate, "every third frame is a take");

  Rewired rewired;
  rewired.run();
  expect(rewired.kept == 2, "both takes are kept when the latency goes from 2^31 to 0");
}
