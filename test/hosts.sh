#!/bin/sh
# Builds the library, and runs the C++ programs that call it. It runs in the package's folder.
set -eu

stet build --lib c slicer.stet -o dist/c

compile() {
  c++ -std=c++20 -O2 -Wall -Wextra -Werror -iquote dist/c -iquote hosts/cpp "$@" \
    dist/c/libslicer.a -pthread -o "dist/$(basename "$1" .cpp)"
}

compile hosts/cpp/tests.cpp
dist/tests

# Callers copy the README's example, so it has to do what it says.
sed -n '/^```cpp$/,/^```$/p' README.md | grep -v '^```' > dist/readme.cpp
compile dist/readme.cpp
dist/readme > dist/readme.txt
diff - dist/readme.txt <<END
4000 frames at 0
1000 frames at 0
END

compile hosts/cpp/take_folder_tests.cpp -Wl,--wrap=fclose
dist/take_folder_tests dist/test-takes

compile hosts/cpp/take_folder_sessions.cpp -Wl,--wrap=fclose
dist/take_folder_sessions dist/test-takes

compile hosts/cpp/demo.cpp
rm -rf dist/test-takes
dist/demo dist/test-takes > dist/demo.txt
diff - dist/demo.txt <<END
take-1.wav: 192000 frames at 384000, with margins of 480 and 480
skipped a silent pass
take-2.wav: 192000 frames at 384000, with margins of 480 and 480
take-3.wav: 96000 frames at 384000, with margins of 480 and 480
END

# The first note is on the first sample after the margin, and the file has all of the take.
[ "$(ls dist/test-takes | wc -l)" -eq 3 ]
[ "$(od -An -t x4 -j $((44 + 479 * 4)) -N 8 dist/test-takes/take-1.wav | tr -d ' ')" = 000000003f000000 ]
[ "$(wc -c < dist/test-takes/take-3.wav)" -eq $((44 + 96960 * 4)) ]

# The report is the only record of where each take goes, so losing it is a failure.
if [ -e /dev/full ]; then
  status=0
  dist/demo dist/test-takes/unreported > /dev/full 2> /dev/null || status=$?
  rm -r dist/test-takes/unreported
  [ "$status" -eq 1 ]
fi

# A second session in the same folder overwrites none of the first one's takes.
echo "an earlier take" > dist/test-takes/take-2.wav
dist/demo dist/test-takes > /dev/null
[ "$(ls dist/test-takes | wc -l)" -eq 6 ]
[ "$(cat dist/test-takes/take-2.wav)" = "an earlier take" ]

# Nor does it write through a link that has a take's name.
rm -rf dist/test-takes dist/elsewhere.wav
mkdir dist/test-takes
ln -s ../elsewhere.wav dist/test-takes/take-1.wav
dist/demo dist/test-takes > /dev/null
[ ! -e dist/elsewhere.wav ]

# Four sessions at once in one folder each keep their three takes.
for round in 1 2 3 4 5; do
  rm -rf dist/test-takes
  sessions=
  for session in 1 2 3 4; do
    dist/demo dist/test-takes > /dev/null &
    sessions="$sessions $!"
  done
  for session in $sessions; do wait "$session"; done
  [ "$(ls dist/test-takes | wc -l)" -eq 12 ]
done

compile hosts/cpp/long_sessions.cpp
dist/long_sessions
