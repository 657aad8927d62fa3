#!/bin/sh
# Builds the library for C, and runs the C tests against it. It runs in the package's folder.
set -eu

stet build --lib c stencil.stet -o dist/c

build() {
  cc -O2 -Wall -Wextra -iquote dist/c "hosts/c/$1.c" dist/c/stencil_rt.c dist/c/libstencil.a \
    -pthread -o "dist/$1"
}

build library_test
dist/library_test
