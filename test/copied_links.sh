#!/bin/bash
# Symbolic links that are released as ordinary files.
set -eu
. "$(dirname "$0")/common.sh"

images='{"pattern": "*.png", "mode": "0640"}'
staff='{"pattern": "staff/**", "mode": "0600"}'
keep='"links": "keep"'
copy='"links": "copy"'

# expect_copy PATH TARGET checks that a result is a file of its own, with the target's bytes.
expect_copy() {
  [ "$(stat -c '%F %h' "run/released/$1")" = 'regular file 1' ] || fail "$1 isn't a file of its own"
  cmp "run/released/$1" "run/private/work/out/$2"
}

set_policy "$jane" "$images" "$copy"
expect_exit 0 sh -c 'echo one > out/v1.png; ln -s v1.png out/latest.png'
expect_report <<'END'
released link   0777 "out/latest.png": it's released as a copy of "out/v1.png", with the policy's mode 0640
released file   0600 "out/v1.png": it's listed and has no marker, so it gets the policy's mode 0640
2 released, 0 repaired, 0 withheld
END
expect_released 'latest.png f 640' 'v1.png f 640'
expect_copy latest.png v1.png

# Only a listed link that leads straight to a file is copied.
expect_exit 1 sh -c 'mkdir out/s; echo one > out/s/a.png; ln -s s/a.png out/b.png; ln -s b.png out/c.png
  ln -s s out/d.png; ln -s gone.png out/e.png; ln -s s/a.png out/f.txt'
expect_report <<'END'
released link   0777 "out/b.png": it's released as a copy of "out/s/a.png", with the policy's mode 0640
withheld link   0777 "out/c.png": it doesn't lead straight to a released file
withheld link   0777 "out/d.png": it doesn't lead straight to a released file
withheld link   0777 "out/e.png": it doesn't lead straight to a released file
withheld link   0777 "out/f.txt": no pattern in the policy matches it
released folder 0700 "out/s": it holds released results, so it gets the policy's mode 0700
released file   0600 "out/s/a.png": it's listed and has no marker, so it gets the policy's mode 0640
3 released, 0 repaired, 4 withheld
END
expect_released 'b.png f 640' 's d 700' 's/a.png f 640'

# A scratch file's marker or fault doesn't get out by way of a link.
expect_exit 1 sh -ec 'cd out; cp ../in/a.dcm a.tmp; gzip < a.tmp > b.tmp; echo x | gzip | head -c 12 > c.tmp
  for name in a b c; do ln -s $name.tmp $name.png; done'
expect_released

# An unlisted link to a scratch file gets both reasons. Other routes, and set-ID targets, are refused.
expect_exit 1 sh -c 'cd out; mkdir s; echo 1 > a.png; echo 2 > b.tmp; echo 3 > t.tmp; chmod 4600 t.tmp
  ln -s b.tmp c.txt; ln -s s/../a.png e.png; ln -s "$(pwd -P)/../out/a.png" f.png
  ln -s t.tmp g.png; ln -s b.tmp h.png'
expect_report <<'END'
released file   0600 "out/a.png": it's listed and has no marker, so it gets the policy's mode 0640
withheld file   0600 "out/b.tmp": no pattern in the policy matches it
withheld link   0777 "out/c.txt": no pattern in the policy matches it; it doesn't lead straight to a released file
withheld link   0777 "out/e.png": its target has .. after a name, so it may lead outside out/
withheld link   0777 "out/f.png": it leads outside out/
withheld link   0777 "out/g.png": it doesn't lead straight to a released file
released link   0777 "out/h.png": it's released as a copy of "out/b.tmp", with the policy's mode 0640
withheld folder 0700 "out/s": nothing in it is released
withheld file   4600 "out/t.tmp": no pattern in the policy matches it; it's set-user-ID or set-group-ID
2 released, 0 repaired, 7 withheld
END

# A target that's locked, and whose name isn't UTF-8.
expect_exit 1 sh -ec 'cd out; name=$(printf "a\377"); echo one > "$name"; chmod 0 "$name"; ln -s "$name" b.png'
expect_text report 'released as a copy of "out/a\x{ff}", with'
expect_text run/released/b.png one

# The target needn't be listed.
set_policy "$jane" '{"pattern": "*.nii.gz", "mode": "0640"}' "$copy"
expect_exit 1 sh -c 'mkdir out/parts; echo pixels | gzip > out/parts/1.tmp; ln out/parts/1.tmp out/parts/2.tmp
  ln -s ./parts/2.tmp out/scan.nii.gz'
expect_report <<'END'
withheld folder 0700 "out/parts": nothing in it is released
withheld file   0600 "out/parts/1.tmp": no pattern in the policy matches it
withheld file   0600 "out/parts/2.tmp" (hard link to "out/parts/1.tmp"): no pattern in the policy matches it
released link   0777 "out/scan.nii.gz": it's released as a copy of "out/parts/2.tmp", with the policy's mode 0640
1 released, 0 repaired, 3 withheld
END
expect_released 'scan.nii.gz f 640'
expect_copy scan.nii.gz parts/2.tmp

# A target that's broader than the link's own rules only matters if the link is kept.
set_policy "$jane" "$images, $staff" "$copy"
converter='echo one > out/a.png; chmod 666 out/a.png; mkdir out/staff; ln -s ../a.png out/staff/b.png'
expect_exit 0 sh -c "$converter"
expect_report <<'END'
repaired file   0666 "out/a.png": it's listed and has no marker, but its mode was too broad, and is now 0640
released folder 0700 "out/staff": it holds released results, so it gets the policy's mode 0700
released link   0777 "out/staff/b.png": it's released as a copy of "out/a.png", with the policy's mode 0600
2 released, 1 repaired, 0 withheld
END
expect_released 'a.png f 640' 'staff d 700' 'staff/b.png f 600'

set_policy "$jane" "$images, $staff" "$keep"
expect_exit 1 sh -c "$converter; ln -s a.png out/latest.png"
expect_report <<'END'
repaired file   0666 "out/a.png": it's listed and has no marker, but its mode was too broad, and is now 0640
released link   0777 "out/latest.png": it leads to the released file "a.png"
withheld folder 0700 "out/staff": nothing in it is released
withheld link   0777 "out/staff/b.png": its target's mode 0640 is broader than its own rules allow
1 released, 1 repaired, 2 withheld
END
expect_released 'a.png f 640' 'latest.png l 777'

# A copy is narrowed by the rules for each of its target's names, and not by a name with no rule.
set_policy "$jane" '{"pattern": "*.png", "mode": "0644"}, '"$staff"', {"pattern": "*.csv", "mode": "0660"}' "$copy"
expect_exit 1 sh -c 'cd out; mkdir staff; echo y > staff/c.png; ln -s staff/c.png d.png
  ln staff/c.png e.tmp; ln -s e.tmp f.png; echo z > g.tmp; ln -s g.tmp h.png; echo t > t.csv; ln -s t.csv u.png'
expect_report <<'END'
released link   0777 "out/d.png": it's released as a copy of "out/staff/c.png", with the policy's mode 0600
withheld file   0600 "out/e.tmp": no pattern in the policy matches it
released link   0777 "out/f.png": it's released as a copy of "out/e.tmp", with the policy's mode 0600
withheld file   0600 "out/g.tmp": no pattern in the policy matches it
released link   0777 "out/h.png": it's released as a copy of "out/g.tmp", with the policy's mode 0644
released folder 0700 "out/staff": it holds released results, so it gets the policy's mode 0700
released file   0600 "out/staff/c.png" (hard link to "out/e.tmp"): it's listed and has no marker, so it gets the policy's mode 0600
released file   0600 "out/t.csv": it's listed and has no marker, so it gets the policy's mode 0660
released link   0777 "out/u.png": it's released as a copy of "out/t.csv", with the policy's mode 0640
7 released, 0 repaired, 2 withheld
END
expect_released 'd.png f 600' 'f.png f 600' 'h.png f 644' 'staff d 700' 'staff/c.png f 600' 't.csv f 660' 'u.png f 640'

# A link may get into out/ by the working folder's full path, or by stepping up to that folder.
converter='w=$(pwd -P); mkdir out/s; echo 1 > out/v1.png; cp in/a.dcm out/m.png
  ln -s "$w/out/v1.png" out/a.png; ln -s ../out/v1.png out/b.png; ln -s ../../out/v1.png out/s/c.png
  ln -s "$w/out/m.png" out/d.png; ln -s "$w/in/a.dcm" out/e.png; ln -s /out/v1.png out/f.png
  ln -s ../../work/out/v1.png out/g.png; ln -s "$w/output/v1.png" out/h.png; ln -s ../out/gone.png out/i.png'
set_policy "$jane" "$images" "$copy"
expect_exit 1 sh -c "$converter"
expect_report <<'END'
released link   0777 "out/a.png": it's released as a copy of "out/v1.png", with the policy's mode 0640
released link   0777 "out/b.png": it's released as a copy of "out/v1.png", with the policy's mode 0640
withheld link   0777 "out/d.png": it doesn't lead straight to a released file
withheld link   0777 "out/e.png": it leads outside out/
withheld link   0777 "out/f.png": it leads outside out/
withheld link   0777 "out/g.png": it leads outside out/
withheld link   0777 "out/h.png": it leads outside out/
withheld link   0777 "out/i.png": it doesn't lead straight to a released file
withheld file   0600 "out/m.png": it contains the marker "DOE^JANE"
released folder 0700 "out/s": it holds released results, so it gets the policy's mode 0700
released link   0777 "out/s/c.png": it's released as a copy of "out/v1.png", with the policy's mode 0640
released file   0600 "out/v1.png": it's listed and has no marker, so it gets the policy's mode 0640
5 released, 0 repaired, 7 withheld
END
expect_released 'a.png f 640' 'b.png f 640' 's d 700' 's/c.png f 640' 'v1.png f 640'
for name in a.png b.png s/c.png; do expect_copy $name v1.png; done

set_policy "$jane" "$images" "$keep"
expect_exit 1 sh -c "$converter"
expect_report <<'END'
withheld link   0777 "out/a.png": it wouldn't lead to its target after the release
withheld link   0777 "out/b.png": it wouldn't lead to its target after the release
withheld link   0777 "out/d.png": it doesn't lead straight to a released file
withheld link   0777 "out/e.png": it leads outside out/
withheld link   0777 "out/f.png": it leads outside out/
withheld link   0777 "out/g.png": it leads outside out/
withheld link   0777 "out/h.png": it leads outside out/
withheld link   0777 "out/i.png": it doesn't lead straight to a released file
withheld file   0600 "out/m.png": it contains the marker "DOE^JANE"
withheld folder 0700 "out/s": nothing in it is released
withheld link   0777 "out/s/c.png": it wouldn't lead to its target after the release
released file   0600 "out/v1.png": it's listed and has no marker, so it gets the policy's mode 0640
1 released, 0 repaired, 11 withheld
END
expect_released 'v1.png f 640'

set_policy "$jane" "$images" '"links": "follow"'
expect_exit 2 true
expect_text errors links
expect_report < /dev/null
