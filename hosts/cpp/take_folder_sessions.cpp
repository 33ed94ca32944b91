// Draws sessions in which things go wrong around the demo's sink, and checks every file and the
// report after each call to it. It works in the folder that it's given.
#include <random>

#include "folder_testing.hpp"

namespace {

constexpr int session_count = 400, step_count = 80;

// It stands between the slicer and the sinks, so that it sees each call.
class Session : takes::Sink {
 public:
  Session(const fs::path &top, int seed) : top_(top), seed_(seed), random_(seed) {
    start_in(top);
    for (const char *name : {"a", "a", "o/a"}) {
      folders_.push_back({top / name, TakeFolder(name, 48000, report_)});
    }
    folder_ = &folders_[0];
    make_slicer();
  }

  void run() {
    for (step_ = 0; step_ < step_count; step_++) {
      if (one_in(4)) folder_ = &folders_[draw(folders_.size())];
      if (one_in(5)) meddle();
      if (one_in(20)) fs::current_path(one_in(2) ? top_ : top_ / "o");
      if (one_in(12)) make_slicer();  // The old one is dropped, wherever it had got to.
      if (is_drained_) play_on();
      is_drained_ = error_of([&] { slicer_->drain(*this); }).empty();
    }
  }

 private:
  struct Folder {
    fs::path path;
    TakeFolder sink;
  };

  // What the test knows of the latest pass.
  struct Pass {
    Folder *folder = nullptr;  // Where it began.
    fs::path name;             // The path that its file was made with.
    fs::path file;             // Where that file is now, if anywhere.
    std::string audio;         // All that the slicer has handed out.
    std::string written;       // The part of that which its folder accepted.
    bool is_reported = false;
  };

  int draw(int count) { return random_() % count; }
  bool one_in(int count) { return draw(count) == 0; }

  void require(bool holds, const char *rule) const {
    if (holds) return;
    std::fprintf(stderr, "session %d, step %d, broke the rule: %s\n", seed_, step_, rule);
    std::exit(1);
  }

  void make_slicer() {
    slicer_.emplace(takes::Settings{.channels = 1, .latency = draw(4), .margin = draw(3),
                                    .reach_back = 0, .silence_level = 0.5f, .max_backlog = 4});
  }

  // No two samples are the same, even in silence, so one pass's audio can't pass for another's.
  void play_on() {
    if (one_in(3)) {
      slicer_->stop();
      is_silent_ = one_in(2);
    } else {
      slicer_->record();
      slicer_->play();
    }
    std::vector<float> block(draw(5));
    for (float &sample : block) sample = ++sample_count_ * (is_silent_ ? 1e-6f : 1.0f);
    slicer_->push(block);
  }

  // Does what a user or another program might do to whatever has the latest pass's name.
  void meddle() {
    const fs::path name = pass_.name, away = top_ / ("moved-" + std::to_string(step_));
    if (!fs::exists(name)) return;

    std::string take = contents(name);
    fs::path moved_to;
    switch (draw(5)) {
      case 0: fs::remove(name); break;
      case 1: fs::rename(name, moved_to = away); break;
      case 2:
        fs::rename(name, moved_to = away);
        fs::create_symlink(away, name);
        break;
      case 3:
        fs::copy_file(name, away);
        fs::rename(away, name);
        break;
      case 4:
        fs::rename(name.parent_path(), away);
        fs::create_directory(name.parent_path());
        moved_to = away / name.filename();
        break;
    }
    if (pass_.file == name) pass_.file = moved_to;

    // Another session's take gets the name. Only its last sample tells it from the one before.
    if (!fs::exists(name) && one_in(2)) {
      if (take.size() > header_size) take.back()++;
      std::ofstream(name, std::ios::binary) << take;
    }
    expected_ = files_in(top_);
  }

  void begin(const takes::Start &start) override {
    observe([&] { folder_->sink.begin(start); });
    if (has_filled_disk()) return conclude("");
    require(error_.empty(), "a pass can begin in any folder");
    pass_ = {};
    pass_.folder = folder_;
    for (const auto &[path, bytes] : files_) {
      if (!expected_.contains(path)) pass_.name = path;
    }
    require(pass_.name.parent_path() == folder_->path, "a pass gets a new file in its folder");
    pass_.file = pass_.name;
    expected_[pass_.file] = files_.at(pass_.file);
    conclude("");
  }

  void audio(std::span<const float> samples) override {
    if (one_in(30)) {  // This block goes to a sink of the recorder's own, which doesn't refuse it.
      pass_.audio += bytes_of(samples);
      return;
    }

    if (!continue_pass([&] { folder_->sink.audio(samples); })) return;
    require(error_.empty() || has_filled_disk(), "a pass's own sink accepts its audio");
    if (error_.empty()) {
      pass_.audio += bytes_of(samples);
      pass_.written += bytes_of(samples);
    }
    if (!pass_.file.empty()) {
      require(playable(files_[pass_.file]) == pass_.written, "a file plays what was written to it");
      expected_[pass_.file] = files_.at(pass_.file);
    }
    conclude("");
  }

  void keep(const takes::Take &take) override {
    if (pass_.is_reported) {
      observe([&] { folder_->sink.keep(take); });
      require(error_.empty(), "only one drain fails for a take that isn't saved");
      return conclude("");
    }

    const bool closes = draw_close();
    if (!continue_pass([&] { folder_->sink.keep(take); })) return;
    pass_.is_reported = true;
    const bool is_saved = closes && playable(contents(pass_.name)) == pass_.audio;
    require(error_.empty() == is_saved, "a take is saved just if its name leads to all its audio");
    require(is_saved || error_.find(pass_.name) != std::string::npos, "the error names the file");
    std::ostringstream line;
    if (!is_saved) line << "not saved as ";
    line << pass_.name.filename().string() << ": " << take.frames << " frames at " << take.position
         << ", with margins of " << take.lead_in << " and " << take.lead_out << "\n";
    conclude(line.str());
  }

  void skip() override {
    draw_close();
    if (!continue_pass([&] { folder_->sink.skip(); })) return;
    require(error_.empty(), "a pass's own sink skips it");
    if (pass_.file == pass_.name) expected_.erase(pass_.name);
    conclude("skipped a silent pass\n");
  }

  // Sometimes has the verdict's close fail, and lose the end of the file. Returns false if so.
  bool draw_close() {
    if (folder_ != pass_.folder || !one_in(5)) return true;
    size_after_failed_close = draw(header_size + pass_.written.size());
    if (!pass_.file.empty()) expected_.at(pass_.file).resize(*size_after_failed_close);
    return false;
  }

  // Makes a call that follows `begin`, and returns whether it went to the pass's own sink.
  bool continue_pass(auto call) {
    observe(call);
    if (folder_ == pass_.folder) return true;
    require(!error_.empty(), "a sink refuses a pass that it didn't begin");
    conclude("");
    return false;
  }

  void observe(auto call) {
    if (one_in(20)) takes::Slicer(settings()).drain(*this);  // A sink may drain another.
    report_.str("");
    room_ = one_in(8) ? draw(2 * header_size) : RLIM_INFINITY;
    error_ = error_of(call, room_);
    files_ = files_in(top_);
  }

  bool has_filled_disk() const { return room_ != RLIM_INFINITY && !error_.empty(); }

  // Checks that the call did nothing more, and passes its error on to the drain.
  void conclude(const std::string &line) {
    require(files_ == expected_, "a call changes no file but its own pass's, and that as it should");
    require(report_.str() == line, "the report has a line for each verdict, and nothing else");
    if (!error_.empty()) throw std::system_error(std::error_code(), error_);
  }

  const fs::path top_;
  const int seed_;
  std::mt19937 random_;
  int step_ = 0;

  std::optional<takes::Slicer> slicer_;
  bool is_drained_ = true, is_silent_ = false;
  int sample_count_ = 0;

  std::ostringstream report_;
  std::vector<Folder> folders_;
  Folder *folder_;  // Where the recorder drains to.

  Pass pass_;
  Files expected_;

  // The room that the last call had, what it threw, and what it left on disk.
  rlim_t room_ = RLIM_INFINITY;
  std::string error_;
  Files files_;
};

}  // namespace

int main(int count, char **arguments) {
  EXPECT(count == 2);
  const fs::path top = fs::absolute(arguments[1]);
  for (int seed = 0; seed < session_count; seed++) Session(top, seed).run();
}
