#!/bin/sh
# Builds the library for C, and runs the C tests against it. It runs in the package's folder.
set -eu

stet build --lib c stencil.stet -o dist/c

build() {
  cc -O2 -Wall -Wextra -iquote dist/c "hosts/c/$1.c" dist/c/stencil_rt.c dist/c/libstencil.a \
    -pthread -o "dist/$1"
}

build library_test
dist/library_test

build status_page
dist/status_page 'Résumé.pdf' '"><script>alert(1)</script>' > dist/status_page.html
diff hosts/c/status_page.expected.html dist/status_page.html
dist/status_page | grep -q 'No jobs are waiting'

repeat() { yes "$1" | head -n "$2" | tr -d '\n'; }

# A long name is shortened, and its link has the job's number.
dist/status_page "$(repeat a 81)" |
  grep -qF "href=\"/jobs/1\" title=\"Find $(repeat a 79)…\">$(repeat a 79)…</a>"

# No name hides a job. Whatever it's made of, and however long it is, it gives the page of its
# shortened form, and that has every row.
queue_with() { dist/status_page "$1" $(seq -f 'job%g' 0 300) "$1" memo; }

for character in a ' ' '"' '&' '<' / % . é 😀 "$(printf '\001')" "$(printf '\377')"; do
  queue_with "$(repeat "$character" 79)…" > dist/shortened.html
  test "$(sed -n 's/^<tr><td>\([0-9]*\)<td>.*/\1/p' dist/shortened.html)" = "$(seq 304)"
  test "$(grep -c 'Jobs not shown' dist/shortened.html)" = 0
  grep -qxF '<tr><td>2<td><a href="/jobs/2" title="Find job0">job0</a><td>Waiting' dist/shortened.html

  for length in 81 82 255 1000 4900 9900 19000 30000 59600; do
    # That many would be over the 128 KB that Linux allows an argument.
    if [ "$character" = 😀 ] && [ "$length" = 59600 ]; then continue; fi
    queue_with "$(repeat "$character" "$length")" | cmp - dist/shortened.html
  done
done

# Every job of a busy queue is shown or counted.
dist/status_page $(yes "$(repeat '"' 255)" | head -n 5000) > dist/busy.html
rows=$(grep -c '^<tr><td>[0-9]' dist/busy.html)
rest=$(sed -n 's/.*Jobs not shown: //p' dist/busy.html)
test $((rows + rest)) = 5000
test "$(grep '^<tr><td>[0-9]' dist/busy.html | wc -c)" -le 60000
tail -n 1 dist/busy.html | grep -q '>Help</a></p>$'

# Takes the exit status and the message to expect, and then the arguments. There has to be no page.
expect_failure() {
  wanted=$1 message=$2 status=0
  shift 2
  dist/status_page "$@" > dist/failed.html 2> dist/failed.log || status=$?
  test "$status" = "$wanted"
  test ! -s dist/failed.html
  echo "$message" | diff - dist/failed.log
}

expect_failure 1 'status_page: the page is over its size limit' --limit 300 memo

# Only the first argument can be --limit, and it needs a number.
expect_failure 2 'usage: status_page [--limit BYTES] [NAME...]' --limit memo
dist/status_page memo --limit |
  grep -qxF '<tr><td>2<td><a href="/jobs/2" title="Find --limit">--limit</a><td>Waiting'
