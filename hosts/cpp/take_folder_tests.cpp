// Tests the demo's sink when things go wrong around it. It works in the folder that it's given.
#include <algorithm>
#include <thread>

#include "folder_testing.hpp"

namespace {

// ---- Helpers ----

constexpr float silence = 0.0f, sound = 0.5f, other_sound = 0.25f;
const std::string skipped = "skipped a silent pass\n";
const std::string not_saved =
    "not saved as take-1.wav: 48000 frames at 0, with margins of 100 and 100\n";

// A sink and its report.
struct Folder {
  explicit Folder(const fs::path &path, uint32_t rate = 48000) : sink(path, rate, report) {}
  operator takes::Sink &() { return sink; }

  std::ostringstream report;
  TakeFolder sink;
};

// Pushes blocks of 480 frames of one level, with a drain after each.
struct Recorder {
  void push(takes::Sink &sink, int frames, float level) {
    for (int at = 0; at < frames; at += 480) {
      slicer.push(std::vector<float>(480, level));
      slicer.drain(sink);
    }
  }

  void record(takes::Sink &sink, int frames, float level) {
    slicer.record();
    slicer.play();
    push(sink, frames, level);
  }

  void end(takes::Sink &sink, float level) {
    slicer.stop();
    push(sink, 480, level);
  }

  void record_and_end(takes::Sink &sink, int frames, float level) {
    record(sink, frames, level);
    end(sink, level);
  }

  static constexpr takes::Settings settings = {
      .channels = 1, .latency = 300, .margin = 100, .reach_back = 0,
      .silence_level = 0.001f, .max_backlog = 960};
  takes::Slicer slicer{settings};
};

bool plays(const fs::path &path, size_t frames, float level) {
  return playable(contents(path)) == bytes_of(std::vector<float>(frames, level));
}

// Has another session keep take-1.wav in the folder, and returns what's there then.
Files keep_a_take_in(const fs::path &path) {
  Folder folder(path);
  Recorder().record_and_end(folder, 48000, other_sound);
  EXPECT(plays(path / "take-1.wav", 48200, other_sound));
  return files_in(path);
}

// Leaves a take in the sink, from a slicer that's dropped without `finish`.
void abandon_a_take_in(Folder &folder) {
  Recorder recorder;
  recorder.record(folder, 48000, sound);
  recorder.slicer.stop();
  recorder.slicer.drain(folder.sink);
}

void replace_with_a_copy(const fs::path &path) {
  fs::copy_file(path, "copy");
  fs::rename("copy", path);
}

// Ends a take of 48,000 frames that can't be saved in a, and then records one that can.
void expect_loss_and_recovery(Recorder &recorder, Folder &a, const std::string &next_name) {
  EXPECT(error_of([&] { recorder.end(a, sound); }).find("a/take-1.wav") != std::string::npos);
  EXPECT(a.report.str() == not_saved);
  recorder.slicer.drain(a.sink);
  EXPECT(a.report.str() == not_saved);

  recorder.record_and_end(a, 4800, sound);
  EXPECT(a.report.str() ==
         not_saved + next_name + ": 4800 frames at 48000, with margins of 100 and 100\n");
  EXPECT(plays("a/" + next_name, 5000, sound));
}

std::string little_endian(uint32_t number, int size) {
  std::string bytes;
  for (int i = 0; i < size; i++) bytes += char(number >> 8 * i);
  return bytes;
}

// Says whether a drain succeeds while no file can grow beyond `room` bytes.
bool drain_fits(takes::Slicer &slicer, takes::Sink &sink, rlim_t room) {
  return error_of([&] { slicer.drain(sink); }, room).empty();
}

// Each file's name and contents. The report is under the name "".
using Results = std::map<std::string, std::string>;

// Records passes of 5, 10 and 15 frames, of which the second is silent. Each drain has only `room`
// bytes for a file at its first two tries, and all that it needs at the third.
Results record_with(rlim_t room, const fs::path &top) {
  start_in(top);
  std::ostringstream report;
  TakeFolder disk(top, 48000, report);
  takes::Slicer slicer(settings({.max_backlog = 5}));
  std::vector<float> input = counting(1, 30);
  std::fill_n(input.begin() + 5, 10, 0.0f);
  slicer.play();

  size_t start = 0;
  for (size_t end : {5, 15, 30}) {
    const auto path = top / (start == 0 ? "take-1.wav" : "take-2.wav");
    auto drain = [&](size_t saved_until) {
      if (drain_fits(slicer, disk, room) || drain_fits(slicer, disk, room)) return;

      // If the recorder gave up now, the take would have all that earlier drains gave it.
      const auto saved = std::span(input).subspan(start, saved_until - start);
      EXPECT(playable(contents(path)) == bytes_of(saved));
      slicer.drain(disk);
    };

    slicer.record();
    for (size_t at = start; at < end; at += 5) {
      slicer.push(std::span(input).subspan(at, 5));
      drain(at);
    }
    slicer.stop_recording();
    drain(end);
    start = end;
  }

  Results results = {{"", report.str()}};
  for (const auto &file : fs::directory_iterator(top)) {
    results[file.path().filename()] = contents(file);
  }
  EXPECT(results.size() == 3);
  EXPECT(playable(results["take-1.wav"]) == bytes_of(std::span(input).first(5)));
  EXPECT(playable(results["take-2.wav"]) == bytes_of(std::span(input).last(15)));
  return results;
}

// ---- Each pass gets a WAV file in the folder that the sink was given ----

void a_take_is_a_mono_wav_file_of_floats(const fs::path &top) {
  start_in(top);
  Folder a("a", 44100);
  Recorder().record_and_end(a, 4800, sound);

  auto u16 = [](uint16_t number) { return little_endian(number, 2); };
  auto u32 = [](uint32_t number) { return little_endian(number, 4); };
  const std::string format = u16(3) + u16(1) + u32(44100) + u32(176400) + u16(4) + u16(32);
  const std::string wav = contents("a/take-1.wav");
  EXPECT(wav.size() == 20044);
  EXPECT(wav.starts_with("RIFF" + u32(20036) + "WAVEfmt " + u32(16) + format + "data" + u32(20000)));
}

void a_relative_folder_stays_where_it_was(const fs::path &top) {
  start_in(top);
  const Files kept = keep_a_take_in(top / "o/a");
  Folder a("a");
  Recorder recorder;
  recorder.record(a, 9600, silence);
  fs::current_path("o");
  recorder.end(a, silence);
  EXPECT(a.report.str() == skipped && fs::is_empty(top / "a"));

  recorder.record_and_end(a, 4800, sound);
  EXPECT(plays(top / "a/take-1.wav", 5000, sound));
  EXPECT(files_in(top / "o/a") == kept);
}

void a_pass_waits_for_a_deleted_folder_to_come_back(const fs::path &top) {
  start_in(top);
  Folder a("a");
  fs::remove("a");
  Recorder recorder;
  EXPECT(error_of([&] { recorder.record(a, 480, sound); }) != "");
  EXPECT(drain_throws<std::system_error>(recorder.slicer, a.sink));
  EXPECT(!fs::exists("a"));

  fs::create_directory("a");
  recorder.slicer.drain(a.sink);
  recorder.push(a, 9 * 480, sound);
  recorder.end(a, sound);
  EXPECT(a.report.str() == "take-1.wav: 4800 frames at 0, with margins of 100 and 100\n");
  EXPECT(plays("a/take-1.wav", 5000, sound));
}

// ---- A call that fails can be repeated ----

void a_full_disk_leaves_a_take_that_plays(const fs::path &top) {
  start_in(top);
  std::ostringstream report;
  TakeFolder disk(top, 48000, report);
  takes::Slicer slicer(settings({.max_backlog = 4096}));
  const std::vector<float> input = counting(1, 4096);
  const rlim_t room = header_size + 5000;
  slicer.record();
  slicer.play();
  slicer.push(input);
  slicer.finish();
  EXPECT(!drain_fits(slicer, disk, room));

  // The wrapper hands out 1,024 frames at a time, and there was room for the first lot.
  EXPECT(playable(contents(top / "take-1.wav")) == bytes_of(std::span(input).first(1024)));

  slicer.drain(disk);
  EXPECT(playable(contents(top / "take-1.wav")) == bytes_of(input));
}

void the_disk_may_fill_at_any_byte(const fs::path &top) {
  const rlim_t enough = header_size + 15 * sizeof(float);
  const Results undisturbed = record_with(enough, top);
  for (rlim_t room = 0; room < enough; room++) EXPECT(record_with(room, top) == undisturbed);
}

void a_begin_that_fails_leaves_no_pass_open(const fs::path &top) {
  start_in(top);
  Folder a("a");
  a.sink.begin({});
  a.sink.audio(std::vector(100, sound));
  const Files unfinished = files_in("a");
  EXPECT(error_of([&] { a.sink.begin({}); }, 0) != "");
  EXPECT(error_of([&] { a.sink.audio(std::vector(100, sound)); }) != "");
  EXPECT(files_in("a") == unfinished);
}

void a_verdict_can_be_repeated_if_the_report_throws(const fs::path &top) {
  const std::string line = "take-1.wav: 9300 frames at 0, with margins of 100 and 0\n";
  for (const std::string &expected : {skipped, line, "not saved as " + line}) {
    start_in(top);
    std::stringbuf broken(std::ios::in), working;
    std::ostream report(&broken);
    report.exceptions(std::ios::badbit);
    TakeFolder sink("a", 48000, report);
    const takes::Take take = {0, 9300, 100, 0, 300, slicer_Coverage_free};
    auto verdict = [&] { expected == skipped ? sink.skip() : sink.keep(take); };

    sink.begin({0, 100});
    sink.audio(std::vector(9400, expected == skipped ? silence : sound));
    EXPECT(error_of(verdict) != "");
    report.rdbuf(&working);
    if (expected.starts_with("not saved")) {
      fs::remove("a/take-1.wav");
      EXPECT(error_of(verdict) != "");
    }
    verdict();
    EXPECT(working.str() == expected);

    sink.begin({0, 100});
    sink.audio(std::vector(9400, sound));
    sink.keep(take);
    EXPECT(working.str().starts_with(expected + "take-"));
  }
}

// ---- A pass belongs to the sink that began it ----

void a_verdict_on_another_sinks_pass_is_refused(const fs::path &top) {
  for (auto [path, level] : {std::pair{"a", silence}, {"b", silence}, {"a", sound}}) {
    start_in(top);
    const Files kept = keep_a_take_in("b");
    Folder first(path), second("b");
    Recorder recorder;
    recorder.record(first, 9600, level);
    recorder.slicer.finish();

    const Files before = files_in(top);
    EXPECT(drain_throws<std::system_error>(recorder.slicer, second.sink));
    EXPECT(drain_throws<std::system_error>(recorder.slicer, second.sink));
    EXPECT(files_in(top) == before && first.report.str() == "" && second.report.str() == "");

    recorder.slicer.drain(first.sink);
    EXPECT(files_in("b") == kept);
    if (level == silence) {
      EXPECT(first.report.str() == skipped && files_in(top).size() == 1);
    } else {
      EXPECT(first.report.str() == "take-1.wav: 9300 frames at 0, with margins of 100 and 0\n");
      EXPECT(plays("a/take-1.wav", 9400, sound));
    }
  }
}

void the_sink_can_only_be_changed_between_passes(const fs::path &top) {
  start_in(top);
  Folder a("a"), b("b");
  Recorder recorder;
  recorder.record(a, 9600, sound);
  EXPECT(error_of([&] { recorder.end(b, sound); }) != "");
  EXPECT(fs::is_empty("b"));

  recorder.slicer.drain(a.sink);
  EXPECT(a.report.str() == "take-1.wav: 9600 frames at 0, with margins of 100 and 100\n");
  EXPECT(plays("a/take-1.wav", 9800, sound));

  recorder.record_and_end(b, 4800, sound);
  EXPECT(b.report.str() == "take-1.wav: 4800 frames at 9600, with margins of 100 and 100\n");
  EXPECT(plays("b/take-1.wav", 5000, sound));
}

void an_unfinished_take_isnt_continued_by_another_sinks_pass(const fs::path &top) {
  for (float level : {other_sound, silence}) {
    start_in(top);
    Folder a("a"), b("b");
    abandon_a_take_in(b);
    const Files unfinished = files_in("b");
    Recorder recorder;
    recorder.record(a, 48000, level);
    EXPECT(error_of([&] { recorder.end(b, level); }) != "");
    EXPECT(files_in("b") == unfinished && b.report.str() == "");

    recorder.slicer.drain(a.sink);
    EXPECT(level == silence ? fs::is_empty("a") : plays("a/take-1.wav", 48200, level));
  }
}

// ---- One pass never deletes or changes another's file ----

void a_skip_spares_a_take_that_has_its_files_name(const fs::path &top) {
  for (bool is_folder_moved : {false, true}) {
    start_in(top);
    Folder a("a");
    Recorder recorder;
    recorder.record(a, 9600, silence);
    if (is_folder_moved) {
      fs::rename("a", "old");
    } else {
      fs::remove("a/take-1.wav");
    }
    const Files kept = keep_a_take_in("a");
    recorder.end(a, silence);
    EXPECT(a.report.str() == skipped && files_in("a") == kept);

    recorder.record_and_end(a, 4800, sound);
    EXPECT(a.report.str() ==
           skipped + "take-2.wav: 4800 frames at 9600, with margins of 100 and 100\n");
    EXPECT(plays("a/take-2.wav", 5000, sound));
    EXPECT(contents("a/take-1.wav") == kept.at("a/take-1.wav"));
  }
}

void a_second_slicer_leaves_an_unfinished_take_alone(const fs::path &top) {
  for (float level : {other_sound, silence}) {
    start_in(top);
    Folder a("a");
    abandon_a_take_in(a);
    const std::string unfinished = contents("a/take-1.wav");
    Recorder().record_and_end(a, 4800, level);
    EXPECT(contents("a/take-1.wav") == unfinished && plays("a/take-1.wav", 47800, sound));
    if (level == silence) {
      EXPECT(a.report.str() == skipped && files_in("a").size() == 1);
    } else {
      EXPECT(a.report.str() == "take-2.wav: 4800 frames at 0, with margins of 100 and 100\n");
      EXPECT(plays("a/take-2.wav", 5000, other_sound));
    }
  }
}

void two_slicers_on_one_thread_can_share_a_folder(const fs::path &top) {
  start_in(top);
  Folder first("a"), second("a");
  Recorder resting, playing;
  for (int block = 0; block < 10; block++) {
    resting.record(first, 480, silence);
    playing.record(second, 480, sound);
  }
  resting.end(first, silence);
  playing.end(second, sound);

  EXPECT(first.report.str() == skipped);
  EXPECT(second.report.str() == "take-2.wav: 4800 frames at 0, with margins of 100 and 100\n");
  EXPECT(files_in("a").size() == 1 && plays("a/take-2.wav", 5000, sound));
}

void recorders_on_several_threads_can_share_a_folder(const fs::path &top) {
  start_in(top);
  fs::create_directory("a");
  std::vector<std::thread> threads;
  for (float level : {0.1f, 0.2f, 0.3f, 0.4f}) {
    threads.emplace_back([level] {
      Folder a("a");
      Recorder recorder;
      for (int pass = 0; pass < 50; pass++) recorder.record_and_end(a, 4800, pass % 2 * level);

      std::istringstream report(a.report.str());
      for (std::string line; std::getline(report, line);) {
        EXPECT(line + "\n" == skipped || plays("a/" + line.substr(0, line.find(':')), 5000, level));
      }
    });
  }
  for (std::thread &thread : threads) thread.join();
  EXPECT(files_in("a").size() == 4 * 25);
}

// ---- A take is only reported as saved if its name leads to all of it ----

void a_take_whose_file_is_replaced_isnt_saved(const fs::path &top) {
  start_in(top);
  Folder a("a");
  Recorder recorder;
  recorder.record(a, 960, sound);
  replace_with_a_copy("a/take-1.wav");
  recorder.push(a, 48000 - 960, sound);
  expect_loss_and_recovery(recorder, a, "take-2.wav");
  EXPECT(plays("a/take-1.wav", 760, sound));
}

void a_take_whose_file_is_deleted_or_renamed_isnt_saved(const fs::path &top) {
  for (bool is_renamed : {false, true}) {
    start_in(top);
    Folder a("a");
    Recorder recorder;
    recorder.record(a, 960, sound);
    if (is_renamed) {
      fs::rename("a/take-1.wav", "a/mine.wav");
    } else {
      fs::remove("a/take-1.wav");
    }
    recorder.push(a, 48000 - 960, sound);
    expect_loss_and_recovery(recorder, a, "take-1.wav");
    if (is_renamed) EXPECT(plays("a/mine.wav", 48200, sound));
  }
}

void a_take_whose_file_fails_to_close_isnt_saved(const fs::path &top) {
  start_in(top);
  Folder a("a");
  Recorder recorder;
  recorder.record(a, 48000, sound);
  size_after_failed_close = header_size + 1024 * sizeof(float);
  expect_loss_and_recovery(recorder, a, "take-2.wav");
  EXPECT(contents("a/take-1.wav").substr(header_size) == bytes_of(std::vector(1024, sound)));
}

void a_take_is_saved_in_a_copy_only_if_that_has_every_byte(const fs::path &top) {
  for (bool is_altered : {false, true}) {
    start_in(top);
    Folder a("a");
    Recorder recorder;
    recorder.record(a, 48000, sound);
    recorder.slicer.finish();
    replace_with_a_copy("a/take-1.wav");
    if (is_altered) std::fstream("a/take-1.wav").seekp(-1, std::ios::end).put(0);
    EXPECT(drain_throws<std::system_error>(recorder.slicer, a.sink) == is_altered);
    const std::string line = "take-1.wav: 47700 frames at 0, with margins of 100 and 0\n";
    EXPECT(a.report.str() == (is_altered ? "not saved as " + line : line));
  }
}

void a_take_isnt_saved_in_an_emptied_file_or_a_pipe(const fs::path &top) {
  for (bool is_pipe : {false, true}) {
    start_in(top);
    Folder a("a");
    Recorder recorder;
    recorder.record(a, 960, sound);
    recorder.slicer.finish();
    fs::resize_file("a/take-1.wav", 0);
    if (is_pipe) EXPECT(fs::remove("a/take-1.wav") && mkfifo("a/take-1.wav", 0600) == 0);
    EXPECT(drain_throws<std::system_error>(recorder.slicer, a.sink));
    EXPECT(a.report.str().starts_with("not saved as "));
  }
}

// ---- A take that isn't saved is reported once, and holds nothing up ----

void the_line_of_a_take_that_isnt_saved_is_flushed(const fs::path &top) {
  start_in(top);
  std::ofstream report("report.txt");
  TakeFolder sink("a", 48000, report);
  Recorder recorder;
  recorder.record(sink, 4800, sound);
  fs::remove("a/take-1.wav");
  EXPECT(error_of([&] { recorder.end(sink, sound); }) != "");
  EXPECT(contents("report.txt") ==
         "not saved as take-1.wav: 4800 frames at 0, with margins of 100 and 100\n");
}

void the_sink_can_be_changed_once_a_take_is_reported_as_not_saved(const fs::path &top) {
  start_in(top);
  Folder a("a"), b("b");
  Recorder recorder;
  recorder.record(a, 48000, sound);
  fs::remove_all("a");
  EXPECT(error_of([&] { recorder.end(a, sound); }) != "");

  recorder.record_and_end(b, 4800, sound);
  EXPECT(a.report.str() == not_saved);
  EXPECT(b.report.str() == "take-1.wav: 4800 frames at 48000, with margins of 100 and 100\n");
}

void a_backup_folder_reports_a_take_that_the_other_lost(const fs::path &top) {
  struct Both : takes::Sink {
    void begin(const takes::Start &start) override { a.sink.begin(start); b.sink.begin(start); }
    void audio(std::span<const float> block) override { a.sink.audio(block); b.sink.audio(block); }
    void keep(const takes::Take &take) override { a.sink.keep(take); b.sink.keep(take); }
    void skip() override { a.sink.skip(); b.sink.skip(); }

    Folder a{"a"}, b{"b"};
  };

  for (bool is_lost_in_a : {true, false}) {
    start_in(top);
    Both both;
    takes::Slicer slicer(Recorder::settings);
    slicer.record();
    slicer.play();
    slicer.push(std::vector(960, sound));
    slicer.drain(both);
    fs::remove(is_lost_in_a ? "a/take-1.wav" : "b/take-1.wav");
    slicer.finish();
    EXPECT(drain_throws<std::system_error>(slicer, both));

    slicer.drain(both);
    const std::string line = "take-1.wav: 660 frames at 0, with margins of 100 and 0\n";
    EXPECT((is_lost_in_a ? both.a : both.b).report.str() == "not saved as " + line);
    EXPECT((is_lost_in_a ? both.b : both.a).report.str() == line);
  }
}

}  // namespace

int main(int count, char **arguments) {
  EXPECT(count == 2);
  const fs::path top = fs::absolute(arguments[1]);

  a_take_is_a_mono_wav_file_of_floats(top);
  a_relative_folder_stays_where_it_was(top);
  a_pass_waits_for_a_deleted_folder_to_come_back(top);

  a_full_disk_leaves_a_take_that_plays(top);
  the_disk_may_fill_at_any_byte(top);
  a_begin_that_fails_leaves_no_pass_open(top);
  a_verdict_can_be_repeated_if_the_report_throws(top);

  a_verdict_on_another_sinks_pass_is_refused(top);
  the_sink_can_only_be_changed_between_passes(top);
  an_unfinished_take_isnt_continued_by_another_sinks_pass(top);

  a_skip_spares_a_take_that_has_its_files_name(top);
  a_second_slicer_leaves_an_unfinished_take_alone(top);
  two_slicers_on_one_thread_can_share_a_folder(top);
  recorders_on_several_threads_can_share_a_folder(top);

  a_take_whose_file_is_replaced_isnt_saved(top);
  a_take_whose_file_is_deleted_or_renamed_isnt_saved(top);
  a_take_whose_file_fails_to_close_isnt_saved(top);
  a_take_is_saved_in_a_copy_only_if_that_has_every_byte(top);
  a_take_isnt_saved_in_an_emptied_file_or_a_pipe(top);

  the_line_of_a_take_that_isnt_saved_is_flushed(top);
  the_sink_can_be_changed_once_a_take_is_reported_as_not_saved(top);
  a_backup_folder_reports_a_take_that_the_other_lost(top);
}
