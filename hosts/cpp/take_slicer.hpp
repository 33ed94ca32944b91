// A C++ owner for the library's handle. The generated slicer.h documents each call.
#pragma once

#include <atomic>
#include <cstdint>
#include <new>
#include <optional>
#include <span>
#include <stdexcept>
#include <vector>

#include "pass_slot.hpp"

// Without this, g++ warns about any class that has one of the library's structs as a member.
#define STET_HIDES_NOTHING
#include "slicer.h"

namespace takes {

using Coverage = slicer_Coverage;
using Settings = slicer_Settings;
using Start = slicer_Start;
using Take = slicer_Take;

// Thrown by a call that the library refuses. Such a call changes nothing.
struct Refused : std::runtime_error {
  explicit Refused(slicer_Problem problem) : runtime_error(describe(problem)), problem(problem) {}

  slicer_Problem problem;

 private:
  static const char *describe(slicer_Problem problem) {
    switch (problem) {
      case slicer_Problem_bad_settings: return "a setting is out of range";
      case slicer_Problem_bad_position: return "the song position is out of range";
      case slicer_Problem_empty_loop: return "the loop doesn't end after it starts";
      case slicer_Problem_partial_frame: return "the samples aren't a whole number of frames";
      case slicer_Problem_backlog_full: return "more than max_backlog was pushed without reading";
      case slicer_Problem_finished: return "the input has finished";
      case slicer_Problem_no_room: return "the buffer is smaller than a frame";
      case slicer_Problem_empty_range: return "the punch range doesn't end after it starts";
      case slicer_Problem_busy: return "the slicer is busy";
    }
    return "unknown problem";
  }
};

// Where passes go. Each comes as begin, some audio, and then keep, or skip if it was silent.
// A whole pass goes to one sink.
// A call that throws is made again, so it has to undo any part that it did, such as half a write.
struct Sink {
  virtual ~Sink() = default;
  virtual void begin(const Start &start) = 0;
  virtual void audio(std::span<const float> samples) = 0;
  virtual void keep(const Take &take) = 0;
  virtual void skip() = 0;
};

// Use it from one thread at a time.
class Slicer {
 public:
  // Throws std::bad_alloc if there isn't room for the audio that the settings ask it to hold.
  explicit Slicer(const Settings &settings)
      : handle_(make(settings)), channels_(settings.channels), buffer_(buffer_frames * channels_) {}
  Slicer(const Slicer &) = delete;
  Slicer &operator=(const Slicer &) = delete;
  ~Slicer() { slicer_drop_Slicer(&handle_); }

  int64_t position() const { return slicer_Slicer_position(&handle_); }
  void play() { slicer_Slicer_play(&handle_); }
  void stop() { slicer_Slicer_stop(&handle_); }
  void jump(int64_t position) { checked(slicer_Slicer_jump(&handle_, position)); }
  void set_loop(int64_t start, int64_t end) { checked(slicer_Slicer_set_loop(&handle_, start, end)); }
  void clear_loop() { slicer_Slicer_clear_loop(&handle_); }
  void set_punch(int64_t start, int64_t end) { checked(slicer_Slicer_set_punch(&handle_, start, end)); }
  void clear_punch() { slicer_Slicer_clear_punch(&handle_); }
  void set_latency(int64_t latency) { checked(slicer_Slicer_set_latency(&handle_, latency)); }
  void record() { slicer_Slicer_record(&handle_); }
  void stop_recording() { slicer_Slicer_stop_recording(&handle_); }
  void finish() { slicer_Slicer_finish(&handle_); }

  void push(std::span<const float> samples) {
    checked(slicer_Slicer_push(&handle_, {samples.data(), samples.size()}));
  }

  // Gives the sink all that's ready. Call it after each push, and after finish. If the sink throws,
  // so does this, and the next drain begins by repeating that call. A drain from inside the sink
  // throws std::logic_error, and changes nothing.
  void drain(Sink &sink) {
    // The sink hasn't taken the pending output yet, so it would be given that a second time.
    if (is_draining_) throw std::logic_error("drain was called from the sink");
    const Draining draining(*this);

    for (;;) {
      const slicer_Output output = pending_ ? *pending_ : read();
      pending_ = output;
      switch (output.kind) {
        case slicer_Output_nothing: break;
        case slicer_Output_begin:
          pass_ = {.id = ++pass_count_};
          sink.begin(output.begin);
          break;
        case slicer_Output_audio: sink.audio(std::span(buffer_).first(output.audio * channels_)); break;
        case slicer_Output_keep: sink.keep(output.keep); break;
        case slicer_Output_skip: sink.skip(); break;
      }
      pending_.reset();
      if (output.kind == slicer_Output_nothing) return;
    }
  }

 private:
  static constexpr size_t buffer_frames = 1024;
  static inline std::atomic<uint64_t> pass_count_ = 0;

  // Marks a drain as running until its scope ends, even by a throw.
  struct Draining {
    explicit Draining(Slicer &slicer) : slicer(slicer) {
      slicer.is_draining_ = true;
      current_pass = &slicer.pass_;
    }
    ~Draining() {
      slicer.is_draining_ = false;
      current_pass = outer_pass;
    }
    Slicer &slicer;
    Pass *outer_pass = current_pass;  // A sink may drain another slicer.
  };

  // Every result that can fail has the same two kinds, in the same order.
  template <class Result>
  static Result checked(Result result) {
    if (result.kind == slicer_NothingOrProblem_failed) throw Refused(result.failed);
    return result;
  }

  // `new` is proved not to panic, so a call that stops has run out of memory.
  static slicer_Slicer make(const Settings &settings) {
    slicer_SlicerOrProblem made{};
    const slicer_TryStatus status = slicer_TRY(nullptr, made = slicer_Slicer_new(&settings));
    if (status != slicer_RETURNED) throw std::bad_alloc();
    return checked(made).ok;
  }

  slicer_Output read() {
    return checked(slicer_Slicer_read(&handle_, {buffer_.data(), buffer_.size()})).ok;
  }

  slicer_Slicer handle_;
  size_t channels_;
  std::vector<float> buffer_;

  // The library only gives an output once, so it waits here until the sink has taken it. Its audio
  // waits in the buffer.
  std::optional<slicer_Output> pending_;
  bool is_draining_ = false;
  Pass pass_;
};

}  // namespace takes
