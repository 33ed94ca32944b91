// The format of a mono WAV file of floats, which is a header and then the samples.
#pragma once

#include <array>
#include <bit>
#include <cstdint>

namespace takes::wav {

// The header and the samples are written as they lie in memory.
static_assert(std::endian::native == std::endian::little);

constexpr uint32_t header_size = 44;

// The file is one RIFF chunk. Its size counts all but its own tag and size, and has 32 bits.
constexpr uint32_t empty_riff_size = header_size - 8;
constexpr uint32_t max_audio_size = UINT32_MAX - empty_riff_size;

using Header = std::array<uint32_t, header_size / 4>;

// `rate` is in frames a second, and `audio_size` in bytes.
inline Header header(uint32_t rate, uint32_t audio_size) {
  auto tag = [](const char *name) {
    return uint32_t(name[0] | name[1] << 8 | name[2] << 16 | name[3] << 24);
  };
  const uint32_t format_size = 16, float_mono = 3 | 1 << 16, four_bytes_of_32_bits = 4 | 32 << 16;
  return {
      tag("RIFF"), empty_riff_size + audio_size, tag("WAVE"),
      tag("fmt "), format_size, float_mono, rate, 4 * rate, four_bytes_of_32_bits,
      tag("data"), audio_size,
  };
}

}  // namespace takes::wav
