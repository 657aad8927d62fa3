#!/bin/sh
# Builds the library for C, and runs the C tests against it. It runs in the package's folder.
set -eu

stet build --lib c stencil.stet -o dist/c

build() {
  cc -O2 -Wall -Wextra -iquote dist/c "hosts/c/$1.c" dist/c/stencil_rt.c dist/c/libstencil.a \
    -pthread -o "dist/$1"
}

build library_test
dist/library_test

build status_page
dist/status_page 'Résumé.pdf' '"><script>alert(1)</script>' > dist/status_page.html
diff hosts/c/status_page.expected.html dist/status_page.html
dist/status_page | grep -q 'No jobs are waiting'

repeat() { yes "$1" | head -n "$2" | tr -d '\n'; }

# A long name is shortened, and its link has the job's number.
dist/status_page "$(repeat a 81)" |
  grep -qF "href=\"/jobs/1\" title=\"Find $(repeat a 79)…\">$(repeat a 79)…</a>"

# A huge name doesn't hide its own job.
dist/status_page a "$(repeat '"' 30000)" b > dist/busy.html
test "$(sed -n 's/^<tr><td>\([0-9]*\)<.*/\1/p' dist/busy.html | tr '\n' ' ')" = '1 2 3 '
test "$(grep -c 'Jobs not shown' dist/busy.html)" = 0

# One long name doesn't hide the jobs after it.
short_names() { seq -f 'job%g' 0 "$1"; }
dist/status_page "$(repeat a 59600)" $(short_names 99) > dist/busy.html
test "$(grep -c '^<tr><td>[0-9]' dist/busy.html)" = 101
test "$(grep -c 'Jobs not shown' dist/busy.html)" = 0
grep -qxF '<tr><td>2<td><a href="/jobs/2" title="Find job0">job0</a><td>Waiting' dist/busy.html
dist/status_page "$(repeat a 81)" $(short_names 99) | cmp - dist/busy.html

dist/status_page "$(repeat '"' 19000)" $(short_names 300) > dist/busy.html
test "$(grep -c '^<tr><td>[0-9]' dist/busy.html)" = 302

# Whatever a name is made of, and however long it is, its page is that of its shortened form.
for character in a ' ' '"' '&' '<' / % . é 😀 "$(printf '\001')" "$(printf '\377')"; do
  shortened="$(repeat "$character" 79)…"
  dist/status_page "$shortened" memo "$shortened" > dist/shortened.html
  for length in 81 82 255 1000 4900 9900 19000 30000; do
    name=$(repeat "$character" "$length")
    dist/status_page "$name" memo "$name" | cmp - dist/shortened.html
  done
done

# Every job of a busy queue is shown or counted.
dist/status_page $(yes "$(repeat '"' 255)" | head -n 5000) > dist/busy.html
rows=$(grep -c '^<tr><td>[0-9]' dist/busy.html)
rest=$(sed -n 's/.*Jobs not shown: //p' dist/busy.html)
test $((rows + rest)) = 5000
test "$(grep '^<tr><td>[0-9]' dist/busy.html | wc -c)" -le 60000
tail -n 1 dist/busy.html | grep -q '>Help</a></p>$'

# A page that's over its limit gives an error, and none of the page.
status=0
dist/status_page --limit 300 memo > dist/too_large.html 2> dist/too_large.log || status=$?
test "$status" = 1
test ! -s dist/too_large.html
echo 'status_page: the page is over its size limit' | diff - dist/too_large.log

# Only the first argument can be --limit, and it needs a number.
status=0
dist/status_page --limit memo > dist/usage.html 2> dist/usage.log || status=$?
test "$status" = 2
test ! -s dist/usage.html
echo 'usage: status_page [--limit BYTES] [NAME...]' | diff - dist/usage.log
dist/status_page memo --limit |
  grep -qxF '<tr><td>2<td><a href="/jobs/2" title="Find --limit">--limit</a><td>Waiting'
