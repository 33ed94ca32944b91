#!/bin/sh
# Builds the library, and runs the C++ programs that call it. It runs in the package's folder.
set -eu

stet build --lib c slicer.stet -o dist/c

compile() {
  c++ -std=c++20 -O2 -Wall -Wextra -Werror -iquote dist/c "hosts/cpp/$1.cpp" dist/c/libslicer.a \
    -pthread -o "dist/$1"
}

compile tests
dist/tests

compile demo
rm -rf dist/test-takes
dist/demo dist/test-takes > dist/demo.txt
diff - dist/demo.txt <<END
take-1.wav: 192000 frames at 384000, with margins of 480 and 480
skipped a silent pass
take-2.wav: 192000 frames at 384000, with margins of 480 and 480
take-3.wav: 96000 frames at 384000, with margins of 480 and 480
END

# The first note is on the first sample after the margin, and the file has all of the take.
[ "$(ls dist/test-takes | wc -l)" -eq 3 ]
[ "$(od -An -t x4 -j $((44 + 479 * 4)) -N 8 dist/test-takes/take-1.wav | tr -d ' ')" = 000000003f000000 ]
[ "$(wc -c < dist/test-takes/take-3.wav)" -eq $((44 + 96960 * 4)) ]

compile long_sessions
dist/long_sessions
