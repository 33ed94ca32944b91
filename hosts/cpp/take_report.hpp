// The folder sink's report, which has a line for each verdict.
#pragma once

#include <ostream>
#include <string>

#include "take_slicer.hpp"

namespace takes {

class Report {
 public:
  explicit Report(std::ostream &out) : out_(out) {}

  void saved(const std::string &name, const Take &take) { add_line(name, take); }

  void not_saved(const std::string &name, const Take &take) {
    add_line("not saved as " + name, take);
    out_.flush();  // The error that follows may end the recorder.
  }

  void skipped() { out_ << "skipped a silent pass\n"; }

 private:
  void add_line(const std::string &heading, const Take &take) {
    out_ << heading << ": " << take.frames << " frames at " << take.position << ", with margins of "
         << take.lead_in << " and " << take.lead_out << "\n";
  }

  std::ostream &out_;
};

}  // namespace takes
