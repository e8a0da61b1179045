#!/bin/bash
# Large files, many files, and paths that are longer than the system's limit.
set -eu
. "$(dirname "$0")/common.sh"

expect_exit 1 sh -ec 'truncate -s 256M out/a.png out/b.png; cat in/a.dcm >> out/b.png'
expect_released 'a.png f 644'
cmp run/released/a.png run/private/work/out/a.png

expect_exit 0 sh -ec 'cd out; seq -f %g.png 20000 | xargs touch'
expect_text report '20000 released'
[ "$(find run/released -type f | wc -l)" = 20000 ] || fail "files are missing"

expect_exit 0 bash -ec 'cd out; levels=$(printf "subfolder/%.0s" {1..200})
  for _ in 1 2 3; do mkdir -p $levels; cd $levels; done; : > a.png'
expect_text report '601 released'

# Links are copied from a large file, and from each of another file's many names.
set_policy "$jane" '{"pattern": "*.png", "mode": "0644"}' '"links": "copy"'
expect_exit 1 python3 -c 'import os
os.chdir("out")
open("large.tmp", "wb").write(os.urandom(64 << 20))
os.symlink("large.tmp", "large.png")
open("small.tmp", "w").write("pixels")
for at in range(10000):
    os.link("small.tmp", f"{at}.tmp")
    os.symlink(f"{at}.tmp", f"{at}.png")'
expect_text report '10001 released'
[ "$(find run/released -type f -links 1 | wc -l)" = 10001 ] || fail "copies are missing"
cmp run/released/large.png run/private/work/out/large.tmp
