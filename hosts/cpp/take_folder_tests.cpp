// Tests the demo's sink on a disk that fills up. It works in the folder that it's given.
#include <algorithm>
#include <numeric>

#include "folder_testing.hpp"

namespace {

// Returns false if the drain threw. While it runs, no file can grow beyond `room` bytes.
bool try_drain(takes::Slicer &slicer, takes::Sink &sink, rlim_t room = RLIM_INFINITY) {
  return error_of([&] { slicer.drain(sink); }, room).empty();
}

std::vector<float> counting(size_t count) {
  std::vector<float> samples(count);
  std::iota(samples.begin(), samples.end(), 1.0f);
  return samples;
}

void a_full_disk_leaves_a_take_that_plays(const std::filesystem::path &folder) {
  std::filesystem::remove_all(folder);
  std::ostringstream report;
  TakeFolder disk(folder, 48000, report);
  takes::Slicer slicer({1, 0, 0, 0, 0.0f, 4096});
  const std::vector<float> input = counting(4096);
  const rlim_t room = header_size + 5000;
  slicer.record();
  slicer.play();
  slicer.push(input);
  slicer.finish();
  EXPECT(!try_drain(slicer, disk, room));

  // The wrapper hands out 1,024 frames at a time, and there was room for the first lot.
  EXPECT(playable(contents(folder / "take-1.wav")) == bytes_of(std::span(input).first(1024)));

  slicer.drain(disk);
  EXPECT(playable(contents(folder / "take-1.wav")) == bytes_of(input));
}

// Each file's name and contents. The report is under the name "".
using Results = std::map<std::string, std::string>;

// Records passes of 5, 10 and 15 frames, of which the second is silent. Each drain has only `room`
// bytes for a file at its first two tries, and all that it needs at the third.
Results record_with(rlim_t room, const std::filesystem::path &folder) {
  std::filesystem::remove_all(folder);
  std::ostringstream report;
  TakeFolder disk(folder, 48000, report);
  takes::Slicer slicer({1, 0, 0, 0, 0.0f, 5});
  std::vector<float> input = counting(30);
  std::fill_n(input.begin() + 5, 10, 0.0f);
  slicer.play();

  size_t start = 0;
  for (size_t end : {5, 15, 30}) {
    const auto path = folder / (start == 0 ? "take-1.wav" : "take-2.wav");
    auto drain = [&](size_t saved_until) {
      if (try_drain(slicer, disk, room) || try_drain(slicer, disk, room)) return;

      // If the recorder gave up now, the take would have all that earlier drains gave it.
      const auto saved = std::span(input).subspan(start, saved_until - start);
      EXPECT(playable(contents(path)) == bytes_of(saved));
      slicer.drain(disk);
    };

    slicer.record();
    for (size_t at = start; at < end; at += 5) {
      slicer.push(std::span(input).subspan(at, 5));
      drain(at);
    }
    slicer.stop_recording();
    drain(end);
    start = end;
  }

  Results results = {{"", report.str()}};
  for (const auto &file : std::filesystem::directory_iterator(folder)) {
    results[file.path().filename()] = contents(file);
  }
  EXPECT(results.size() == 3);
  EXPECT(playable(results["take-1.wav"]) == bytes_of(std::span(input).first(5)));
  EXPECT(playable(results["take-2.wav"]) == bytes_of(std::span(input).last(15)));
  return results;
}

void the_disk_may_fill_at_any_byte(const std::filesystem::path &folder) {
  const rlim_t enough = header_size + 15 * sizeof(float);
  const Results undisturbed = record_with(enough, folder);
  for (rlim_t room = 0; room < enough; room++) EXPECT(record_with(room, folder) == undisturbed);
}

}  // namespace

int main(int count, char **arguments) {
  EXPECT(count == 2);
  the_disk_may_fill_at_any_byte(arguments[1]);
  a_full_disk_leaves_a_take_that_plays(arguments[1]);
}
