// How a sink can tell which pass a call is about, since the calls themselves don't say.
#pragma once

#include <cstdint>
#include <optional>
#include <utility>

namespace takes {

// A slicer has one of these for the pass that it's handing out.
struct Pass {
  uint64_t id = 0;  // No two passes have the same, even from different slicers.

  // A sink sets this once it has said that the take can't be saved. It's kept here because the
  // repeat of that `keep` may go to another sink.
  bool is_given_up = false;
};

// The pass that this thread's drain is handing out, or null outside a drain.
inline thread_local Pass *current_pass = nullptr;

// Holds a sink's state for the pass that it began, and only shows it to calls about that pass.
template <class State>
class PassSlot {
 public:
  // The pass of the running call now belongs to this sink.
  void open(State state) {
    direct_pass_ = {};
    open_ = Open{running_pass().id, std::move(state)};
  }

  // Returns null unless the running call is about the pass that's open here.
  State *find() { return open_ && open_->pass_id == running_pass().id ? &open_->state : nullptr; }

  void close() { open_.reset(); }

  // Closes a pass whose `keep` is about to throw for good. The next drain will repeat that call.
  void give_up() {
    close();
    running_pass().is_given_up = true;
  }

  // Says whether the running call is such a repeat, whichever sink gave up. It isn't one for a sink
  // that still has the pass open, as a backup does if each call is passed on to two sinks.
  bool is_repeat_after_giving_up() { return running_pass().is_given_up && !find(); }

 private:
  struct Open {
    uint64_t pass_id;
    State state;
  };

  Pass &running_pass() { return current_pass ? *current_pass : direct_pass_; }

  std::optional<Open> open_;

  // Calls that come from no drain can't be told apart, so they're taken to be about this one pass.
  Pass direct_pass_;
};

}  // namespace takes
