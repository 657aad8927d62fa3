#!/bin/sh
# Builds the library for C, and runs the C tests against it. It runs in the package's folder.
set -eu

stet build --lib c stencil.stet -o dist/c

build() {
  cc -O2 -Wall -Wextra -iquote dist/c "hosts/c/$1.c" dist/c/stencil_rt.c dist/c/libstencil.a \
    -pthread -o "dist/$1"
}

build library_test
dist/library_test

build status_page
dist/status_page 'Résumé.pdf' '"><script>alert(1)</script>' > dist/status_page.html
diff hosts/c/status_page.expected.html dist/status_page.html
dist/status_page | grep -q 'No jobs are waiting'

# A page that's over its limit gives an error, and none of the page.
status=0
dist/status_page --limit 300 memo > dist/too_large.html 2> dist/too_large.log || status=$?
test "$status" = 1
test ! -s dist/too_large.html
echo 'status_page: the page is over its size limit' | diff - dist/too_large.log
