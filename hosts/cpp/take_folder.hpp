// The demo's sink, which saves takes as WAV files.
#pragma once

#include <filesystem>
#include <ostream>
#include <string>
#include <system_error>

#include "own_file.hpp"
#include "pass_slot.hpp"
#include "take_report.hpp"
#include "take_slicer.hpp"
#include "wav.hpp"

// Writes each pass to disk as it arrives, as a mono WAV file of floats, and tells `report` where
// each take goes in the song. A call that throws can be repeated, and leaves a file that plays.
// But a take that can't be saved is reported as such, and the repeat of its `keep` does nothing.
// "Save to a folder" in README.md has the rules and their limits.
class TakeFolder : public takes::Sink {
 public:
  TakeFolder(std::filesystem::path folder, uint32_t rate, std::ostream &report)
      : folder_(std::move(folder)), rate_(rate), report_(report) {
    std::filesystem::create_directories(folder_);
    folder_ = std::filesystem::absolute(folder_);  // The working directory may change.
  }

  // If the last pass never got its verdict, its file stays as it is.
  void begin(const takes::Start &) override {
    slot_.close();
    takes::OwnFile file = create_file();
    try {
      write_header(file, 0);
    } catch (...) {
      file.remove();  // The repeat makes another.
      throw;
    }
    slot_.open({.file = std::move(file)});
  }

  // The size only grows once the whole block is saved, so a repeat writes over any part that was.
  void audio(std::span<const float> samples) override {
    Draft &draft = own_draft();
    const uint64_t new_size = draft.audio_size + samples.size_bytes();
    if (new_size > takes::wav::max_audio_size) {
      throw std::runtime_error("the take is too long for a WAV file");
    }

    draft.file.write_at(draft.file_size(), std::as_bytes(samples));
    write_header(draft.file, new_size);
    draft.audio_size = new_size;
  }

  void keep(const takes::Take &take) override {
    if (slot_.is_repeat_after_giving_up()) return;

    Draft &draft = own_draft();
    if (!draft.name_leads_to(take)) draft.loss = std::make_error_code(std::errc::io_error);
    if (const std::error_code error = draft.file.close()) draft.loss = error;
    if (draft.loss) give_up(draft, take);

    report_.saved(draft.name(), take);
    slot_.close();
  }

  void skip() override {
    own_draft().file.remove();
    report_.skipped();
    slot_.close();
  }

 private:
  // All that's known of a pass, from its `begin` to its verdict.
  struct Draft {
    takes::OwnFile file;
    uint64_t audio_size = 0;

    // Why the take can't be saved. It's kept for a `keep` that's repeated because the report threw.
    std::error_code loss = {};

    std::string name() const { return file.path().filename().string(); }
    uint64_t file_size() const { return takes::wav::header_size + audio_size; }

    bool name_leads_to(const takes::Take &take) const {
      // Some of the audio may have been drained into another kind of sink.
      if (audio_size < (take.lead_in + take.frames + take.lead_out) * sizeof(float)) return false;
      return file.path_leads_to_first(file_size());
    }
  };

  // Refuses the rest of a pass that this sink didn't begin.
  Draft &own_draft() {
    if (Draft *draft = slot_.find()) return *draft;
    throw std::system_error(std::make_error_code(std::errc::invalid_argument),
                            "the sink on " + folder_.string() + " didn't begin this pass");
  }

  [[noreturn]] void give_up(const Draft &draft, const takes::Take &take) {
    report_.not_saved(draft.name(), take);
    const std::system_error error(draft.loss,
                                  "the take wasn't saved as " + draft.file.path().string());
    slot_.give_up();  // This destroys the draft.
    throw error;
  }

  takes::OwnFile create_file() {
    for (;; number_++) {
      auto file = takes::OwnFile::create(folder_ / ("take-" + std::to_string(number_) + ".wav"));
      if (file) return std::move(*file);
    }
  }

  void write_header(takes::OwnFile &file, uint32_t audio_size) const {
    const takes::wav::Header header = takes::wav::header(rate_, audio_size);
    file.write_at(0, std::as_bytes(std::span(header)));
  }

  std::filesystem::path folder_;
  uint32_t rate_;
  takes::Report report_;
  takes::PassSlot<Draft> slot_;
  int number_ = 1;  // The latest file's number, which the next pass tries first.
};
