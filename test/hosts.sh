#!/bin/sh
# Builds the library, and runs the C++ programs that call it. It runs in the package's folder.
set -eu

stet build --lib c slicer.stet -o dist/c

compile() {
  c++ -std=c++20 -O2 -Wall -Wextra -Werror -iquote dist/c "hosts/cpp/$1.cpp" dist/c/libslicer.a \
    -pthread -o "dist/$1"
}

compile tests
dist/tests
