// Tests the built library from C++.
#include <algorithm>
#include <bit>
#include <cstdio>
#include <cstring>
#include <deque>
#include <functional>
#include <map>
#include <set>
#include <string>

#include "testing.hpp"

namespace {

// Each take's position and length.
using Places = std::vector<std::pair<int64_t, int64_t>>;

struct Memory : takes::Sink {
  struct Saved {
    takes::Take take;
    std::vector<float> samples;
  };

  std::vector<float> file;
  std::vector<Saved> saved;
  int skipped = 0;

  void begin(const takes::Start &) override { file.clear(); }
  void audio(std::span<const float> samples) override {
    file.insert(file.end(), samples.begin(), samples.end());
  }
  void keep(const takes::Take &take) override { saved.push_back({take, file}); }
  void skip() override { skipped++; }

  Places places() const {
    Places places;
    for (const auto &[take, samples] : saved) places.push_back({take.position, take.frames});
    return places;
  }
};

struct DiskFull {};

// A sink that misbehaves at the calls with the given numbers, counting from 0.
struct Scripted : Memory {
  std::set<int> failing;                       // These throw DiskFull, and do nothing else.
  std::map<int, std::function<void()>> after;  // These do their job, and then something more.
  int calls = 0;
  std::string log;  // The first letter of each call that did its job.

  void run(char letter, auto job) {
    const int number = calls++;
    if (failing.contains(number)) throw DiskFull();
    log += letter;
    job();
    if (after.contains(number)) after[number]();
  }

  void begin(const takes::Start &start) override { run('b', [&] { Memory::begin(start); }); }
  void audio(std::span<const float> samples) override { run('a', [&] { Memory::audio(samples); }); }
  void keep(const takes::Take &take) override { run('k', [&] { Memory::keep(take); }); }
  void skip() override { run('s', [&] { Memory::skip(); }); }
};

bool is_refused(slicer_Problem problem, auto call) {
  try {
    call();
  } catch (const takes::Refused &refused) {
    return refused.problem == problem;
  }
  return false;
}

// Pushes blocks of steady sound in one channel, with a drain after each.
void perform(takes::Slicer &slicer, takes::Sink &sink, int blocks, size_t block_frames) {
  for (int i = 0; i < blocks; i++) {
    slicer.push(std::vector<float>(block_frames, 0.5f));
    slicer.drain(sink);
  }
}

// A cable runs from the output to the input, and each sample of the song is its own position. So
// every sample of a take says where it belongs.
struct Loopback {
  Loopback(int64_t latency, int64_t margin)
      : margin(margin),
        slicer(settings({.latency = latency, .margin = margin})),
        cable(latency, 0.0f) {}

  void run(int frames) {
    for (int i = 0; i < frames; i++) {
      cable.push_back(float(slicer.position()));
      slicer.push({&cable.front(), 1});
      cable.pop_front();
      slicer.drain(disk);
    }
  }

  // The cable grows or shrinks at the output's end, so what's further along it arrives as before.
  void set_latency(int64_t latency) {
    slicer.set_latency(latency);
    cable.resize(latency, -1.0f);
  }

  void expect_takes(const Places &places) const {
    EXPECT(disk.saved.size() == places.size());
    for (size_t n = 0; n < disk.saved.size(); n++) {
      const auto &[take, samples] = disk.saved[n];
      EXPECT(std::pair(take.position, take.frames) == places[n]);
      EXPECT(take.lead_in == margin && take.lead_out == margin);
      EXPECT(std::ssize(samples) == take.frames + 2 * margin);
      for (int64_t i = 0; i < take.frames; i++) EXPECT(samples[margin + i] == float(take.position + i));
    }
  }

  int64_t margin;
  takes::Slicer slicer;
  std::deque<float> cable;
  Memory disk;
};

void a_loopback_lands_on_its_own_position() {
  const int64_t latency = 137, margin = 16;
  Loopback studio(latency, margin);
  studio.slicer.jump(900);
  studio.slicer.set_loop(1000, 1100);
  studio.slicer.record();
  studio.slicer.play();
  studio.run(350);
  studio.slicer.jump(5000);
  studio.run(30);
  studio.slicer.stop();
  studio.run(latency + margin);

  studio.expect_takes({{900, 200}, {1000, 100}, {1000, 50}, {5000, 30}});
}

// Records round a loop from 100 to 110, with the event 14 frames in. It pushes 17 more frames, checks
// where the playhead is, and returns each take's position and length.
Places takes_around(void (takes::Slicer::*event)(), int64_t final_position) {
  takes::Slicer slicer(settings());
  slicer.jump(100);
  slicer.set_loop(100, 110);
  slicer.record();
  slicer.play();
  slicer.push(counting(1, 14));
  (slicer.*event)();
  slicer.push(counting(15, 31));
  EXPECT(slicer.position() == final_position);

  Memory disk;
  slicer.finish();
  slicer.drain(disk);
  return disk.places();
}

void each_event_does_its_own_job() {
  const Places cut_short = {{100, 10}, {100, 4}}, played_on = {{100, 10}, {100, 21}};
  const Places undisturbed = {{100, 10}, {100, 10}, {100, 10}, {100, 1}};
  EXPECT(takes_around(&takes::Slicer::stop, 104) == cut_short);
  EXPECT(takes_around(&takes::Slicer::stop_recording, 101) == cut_short);
  EXPECT(takes_around(&takes::Slicer::clear_loop, 121) == played_on);
  EXPECT(takes_around(&takes::Slicer::play, 101) == undisturbed);
  EXPECT(takes_around(&takes::Slicer::record, 101) == undisturbed);
}

// The same cable, with a range that's replaced and then cleared while its audio is on its way in.
void a_punched_loopback_lands_on_its_own_position() {
  const int64_t latency = 137, margin = 16;
  Loopback studio(latency, margin);
  studio.slicer.jump(1000);
  studio.slicer.set_loop(1000, 1100);
  studio.slicer.set_punch(1030, 1050);
  studio.slicer.record();
  studio.slicer.play();
  studio.run(140);
  studio.slicer.set_punch(1070, 1080);
  studio.run(80);
  studio.slicer.clear_punch();
  studio.run(90);
  studio.slicer.stop();
  studio.run(latency + margin);

  studio.expect_takes({{1030, 20}, {1030, 10}, {1070, 10}, {1020, 80}, {1000, 10}});
  for (size_t n = 0; n < studio.disk.saved.size(); n++) {
    const bool is_whole = n == 0 || n == 2;
    EXPECT(studio.disk.saved[n].take.coverage ==
           (is_whole ? slicer_Coverage_whole : slicer_Coverage_partial));
  }
}

void punching_a_phrase_gives_whole_takes_and_a_partial_one() {
  const int64_t second = 48000;
  takes::Slicer slicer({.channels = 1, .latency = 300, .margin = 100, .reach_back = 4 * second,
                        .silence_level = 0.001f, .max_backlog = 480});
  Memory disk;
  slicer.set_loop(0, 8 * second);
  slicer.set_punch(3 * second, 5 * second);
  slicer.record();
  slicer.play();
  perform(slicer, disk, 2000, 480);  // Twice round, and halfway through the phrase again.
  slicer.stop();
  perform(slicer, disk, 100, 480);
  slicer.finish();
  slicer.drain(disk);

  EXPECT(disk.places() == Places({{144000, 96000}, {144000, 96000}, {144000, 48000}}));
  EXPECT(disk.saved[0].take.coverage == slicer_Coverage_whole);
  EXPECT(disk.saved[1].take.coverage == slicer_Coverage_whole);
  EXPECT(disk.saved[2].take.coverage == slicer_Coverage_partial);
}

// Stet can't tell one NaN from another, so this is the only test of their payloads.
void every_bit_is_kept() {
  const uint32_t patterns[] = {0x80000000, 1, 0x7f800000, 0xffc01234, 0x7f800001, 0x3f800000, 0};
  std::vector<float> input;
  for (size_t i = 0; i < 3000; i++) input.push_back(std::bit_cast<float>(patterns[i % 7]));

  takes::Slicer slicer(settings({.channels = 3, .margin = 5}));
  Memory disk;
  slicer.record();
  slicer.play();
  for (size_t at = 0; at < input.size(); at += 150) {
    slicer.push(std::span(input).subspan(at, 150));
    slicer.drain(disk);
  }
  slicer.finish();
  slicer.drain(disk);

  EXPECT(disk.saved.size() == 1 && disk.saved[0].samples.size() == input.size());
  EXPECT(disk.saved[0].take.coverage == slicer_Coverage_free);
  EXPECT(std::memcmp(disk.saved[0].samples.data(), input.data(), input.size() * sizeof(float)) == 0);
}

void only_a_silent_pass_is_skipped() {
  takes::Slicer slicer(settings());
  Memory disk;
  slicer.set_loop(0, 2);
  slicer.record();
  slicer.play();
  const float faintest = std::bit_cast<float>(1);
  slicer.push(std::vector<float>{0.0f, -0.0f, 0.0f, faintest, 0.0f, 0.0f});
  slicer.stop();
  slicer.drain(disk);

  EXPECT(disk.skipped == 2 && disk.saved.size() == 1 && disk.saved[0].take.input_frame == 2);
}

// This once kept a take of 300 frames with only 200 in its file.
void a_block_that_fails_leaves_no_hole() {
  takes::Slicer slicer(settings({.max_backlog = 200}));
  Scripted disk;
  disk.failing = {2};
  slicer.record();
  slicer.play();
  for (int block = 0; block < 3; block++) {
    slicer.push(counting(100 * block + 1, 100 * block + 100));
    EXPECT(drain_throws<DiskFull>(slicer, disk) == (block == 1));
  }
  slicer.stop();
  slicer.drain(disk);

  EXPECT(disk.saved.size() == 1 && disk.saved[0].take.frames == 300);
  EXPECT(disk.saved[0].samples == counting(1, 300));
}

// Three stereo passes, of which the second is silent. Any call may fail, and so may any other,
// including its own repeat.
void a_sink_gets_everything_once_whatever_fails() {
  const std::string all_calls = "baakbaasbaak";
  for (int first = 0; first < std::ssize(all_calls); first++) {
    for (int second = first + 1; second <= std::ssize(all_calls); second++) {
      takes::Slicer slicer(settings({.channels = 2}));
      Scripted disk;
      disk.failing = {first, second};
      int throws = 0;
      slicer.set_loop(0, 10);
      slicer.record();
      slicer.play();
      const std::vector<float> rest(10);
      for (const auto &block : {counting(1, 10), counting(11, 20), rest, rest, counting(21, 30),
                                counting(31, 40)}) {
        slicer.push(block);
        while (drain_throws<DiskFull>(slicer, disk)) throws++;
      }
      slicer.finish();
      while (drain_throws<DiskFull>(slicer, disk)) throws++;

      EXPECT(throws == 2 && disk.log == all_calls);
      EXPECT(disk.saved[0].take.input_frame == 0 && disk.saved[0].samples == counting(1, 20));
      EXPECT(disk.saved[1].take.input_frame == 20 && disk.saved[1].samples == counting(21, 40));
    }
  }
}

void a_mistake_is_an_exception_and_not_a_crash() {
  EXPECT(is_refused(slicer_Problem_bad_settings, [] { takes::Slicer(settings({.channels = -1})); }));

  takes::Slicer slicer(settings({.channels = 2}));
  EXPECT(is_refused(slicer_Problem_bad_position, [&] { slicer.jump(INT64_MAX); }));
  EXPECT(is_refused(slicer_Problem_empty_loop, [&] { slicer.set_loop(7, 7); }));
  EXPECT(is_refused(slicer_Problem_empty_range, [&] { slicer.set_punch(7, 7); }));
  EXPECT(is_refused(slicer_Problem_partial_frame, [&] { slicer.push(std::vector<float>(3)); }));
  EXPECT(is_refused(slicer_Problem_backlog_full, [&] { slicer.push(std::vector<float>(130)); }));
  slicer.play();
  EXPECT(is_refused(slicer_Problem_bad_settings, [&] { slicer.set_latency(INT64_MIN); }));
  EXPECT(is_refused(slicer_Problem_busy, [&] { slicer.set_latency(8); }));
  slicer.push({});
  slicer.finish();
  EXPECT(is_refused(slicer_Problem_finished, [&] { slicer.push(std::vector<float>(2)); }));
}

// The cable changes length twice, each time while a take is still on its way in.
void a_loopback_lands_on_its_own_position_as_the_latency_changes() {
  const int64_t margin = 16;
  Loopback studio(137, margin);
  auto record = [&](int frames) {
    studio.slicer.record();
    studio.slicer.play();
    studio.run(frames);
    studio.slicer.stop();
  };

  studio.slicer.jump(1000);
  record(200);
  studio.set_latency(300);
  record(100);
  studio.run(259);
  EXPECT(is_refused(slicer_Problem_busy, [&] { studio.set_latency(40); }));
  studio.run(1);
  studio.set_latency(40);
  record(50);
  studio.run(40 + margin);

  studio.expect_takes({{1000, 200}, {1200, 100}, {1300, 50}});
}

void a_new_latency_places_the_next_take() {
  takes::Slicer slicer({.channels = 1, .latency = 300, .margin = 100, .reach_back = 0,
                        .silence_level = 0.001f, .max_backlog = 500});
  Memory disk;
  auto record_take = [&] {
    slicer.record();
    slicer.play();
    perform(slicer, disk, 3, 500);
    slicer.stop();
    perform(slicer, disk, 1, 500);
  };

  record_take();
  slicer.set_latency(120);
  record_take();

  EXPECT(disk.places() == Places({{0, 1500}, {1500, 1500}}));
  EXPECT(disk.saved[0].take.input_frame == 300 && disk.saved[1].take.input_frame == 2120);
}

// The largest settings need 2^47 bytes, which no machine has.
void a_slicer_that_is_too_big_ends_no_other_take() {
  takes::Slicer slicer(settings());
  slicer.record();
  slicer.play();
  slicer.push(counting(1, 10));

  const int64_t most = slicer_max_setting_frames;
  bool has_thrown = false;
  try {
    takes::Slicer({.channels = slicer_max_channels, .latency = most, .margin = most,
                   .reach_back = most, .silence_level = 0.0f, .max_backlog = most});
  } catch (const std::bad_alloc &) {
    has_thrown = true;
  }
  EXPECT(has_thrown);

  Memory disk;
  slicer.push(counting(11, 20));
  slicer.finish();
  slicer.drain(disk);
  EXPECT(disk.saved.size() == 1 && disk.saved[0].samples == counting(1, 20));
}

// While the disk is failing, audio waits in the library, and a push that would overwrite it is refused.
void a_failing_sink_holds_back_the_input() {
  takes::Slicer slicer(settings());
  Scripted disk;
  disk.failing = {1, 2};
  slicer.record();
  slicer.play();
  slicer.push(counting(1, 32));
  EXPECT(drain_throws<DiskFull>(slicer, disk));
  slicer.push(counting(33, 64));
  EXPECT(drain_throws<DiskFull>(slicer, disk));
  EXPECT(is_refused(slicer_Problem_backlog_full, [&] { slicer.push(counting(65, 96)); }));

  slicer.drain(disk);
  slicer.push(counting(65, 96));
  slicer.finish();
  slicer.drain(disk);
  EXPECT(disk.saved.size() == 1 && disk.saved[0].samples == counting(1, 96));
}

void a_drain_from_the_sink_is_refused() {
  takes::Slicer slicer(settings());
  Scripted disk;
  bool was_refused = false;
  disk.after[1] = [&] {
    slicer.stop();
    was_refused = drain_throws<std::logic_error>(slicer, disk);
  };
  slicer.record();
  slicer.play();
  slicer.push(counting(1, 10));
  slicer.drain(disk);

  EXPECT(disk.saved.size() == 1 && disk.saved[0].samples == counting(1, 10));
  EXPECT(was_refused);
}

// A sink may make any of the slicer's calls, from any of its own. The takes still follow one another
// through the input, and each file has its own audio, once.
void no_call_from_the_sink_spoils_a_take() {
  using Action = std::function<void(takes::Slicer &, takes::Sink &)>;
  int64_t pushed = 0;
  const Action actions[] = {
      [](auto &slicer, auto &) { slicer.play(); },
      [](auto &slicer, auto &) { slicer.stop(); },
      [](auto &slicer, auto &) { slicer.jump(77); },
      [](auto &slicer, auto &) { slicer.set_loop(3, 8); },
      [](auto &slicer, auto &) { slicer.clear_loop(); },
      [](auto &slicer, auto &) { slicer.set_punch(3, 8); },
      [](auto &slicer, auto &) { slicer.clear_punch(); },
      [](auto &slicer, auto &) { slicer.stop(), slicer.set_latency(7); },
      [](auto &slicer, auto &) { slicer.record(); },
      [](auto &slicer, auto &) { slicer.stop_recording(); },
      [](auto &slicer, auto &) { slicer.finish(); },
      [&](auto &slicer, auto &) { slicer.push(counting(26, 30)), pushed += 5; },
      [](auto &slicer, auto &sink) { drain_throws<std::logic_error>(slicer, sink); },
      [](auto &slicer, auto &sink) {
        drain_throws<std::logic_error>(slicer, sink);
        drain_throws<std::logic_error>(slicer, sink);
      },
      [](auto &slicer, auto &) {
        Memory other;
        drain_throws<std::logic_error>(slicer, other);
      },
  };

  // The first pass is silent, so the first drain's calls are "basbakba".
  auto input = counting(1, 25);
  std::fill_n(input.begin(), 10, 0.0f);
  for (const Action &action : actions) {
    for (int when = 0; when < 8; when++) {
      takes::Slicer slicer(settings());
      Scripted disk;
      disk.after[when] = [&] { action(slicer, disk); };
      slicer.set_loop(0, 10);
      slicer.record();
      slicer.play();
      slicer.push(input);
      pushed = input.size();
      slicer.drain(disk);
      EXPECT(disk.calls > when);
      slicer.finish();
      slicer.drain(disk);

      int64_t next = 10;
      for (const auto &[take, samples] : disk.saved) {
        EXPECT(take.input_frame == next && samples == counting(next + 1, next + take.frames));
        next += take.frames;
      }
      EXPECT(disk.skipped == 1 && next == pushed);
    }
  }
}

}  // namespace

int main() {
  a_loopback_lands_on_its_own_position();
  each_event_does_its_own_job();
  a_punched_loopback_lands_on_its_own_position();
  punching_a_phrase_gives_whole_takes_and_a_partial_one();
  every_bit_is_kept();
  only_a_silent_pass_is_skipped();
  a_block_that_fails_leaves_no_hole();
  a_sink_gets_everything_once_whatever_fails();
  a_mistake_is_an_exception_and_not_a_crash();
  a_loopback_lands_on_its_own_position_as_the_latency_changes();
  a_new_latency_places_the_next_take();
  a_slicer_that_is_too_big_ends_no_other_take();
  a_failing_sink_holds_back_the_input();
  no_call_from_the_sink_spoils_a_take();
  a_drain_from_the_sink_is_refused();
  std::puts("The C++ tests passed.");
}
