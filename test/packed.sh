#!/bin/bash
# Packed results, as gzip, zip and tar really write them.
set -eu
. "$(dirname "$0")/common.sh"

for tool in zip xz; do
  command -v $tool > /dev/null || { echo "$tool is missing" > "$SKIP_FILE"; exit; }
done

everything='{"pattern": "*", "mode": "0640"}'

# Each case starts with this, so that none depends on what an earlier one left.
new_case() {
  set_policy "$jane" "$everything"
  set_input 'echo DOE^JANE pixels > scan.dcm'
}

# Gzip is known by its contents, wherever the file is.
new_case
expect_exit 1 sh -c '
  gzip -c in/scan.dcm > out/a.nii.gz; ln out/a.nii.gz out/b.nii
  echo pixels | gzip > out/clean.nii.gz; ln -s a.nii.gz out/latest.gz; echo text > out/plain.gz
  (printf DOE | gzip; printf ^JANE | gzip) > out/split.gz; gzip -c in/scan.dcm > tmp/copy'
expect_report <<'END'
withheld file   0600 "out/a.nii.gz": it contains the marker "DOE^JANE"
withheld file   0600 "out/b.nii" (hard link to "out/a.nii.gz"): it contains the marker "DOE^JANE"
released file   0600 "out/clean.nii.gz": it's listed and has no marker, so it gets the policy's mode 0640
withheld link   0777 "out/latest.gz": it doesn't lead straight to a released file
released file   0600 "out/plain.gz": it's listed and has no marker, so it gets the policy's mode 0640
withheld file   0600 "out/split.gz": it contains the marker "DOE^JANE"
withheld file   0600 "tmp/copy": it contains the marker "DOE^JANE"; it isn't in out/
2 released, 0 repaired, 5 withheld
END

# An input whose marker is compressed gets no warning.
new_case
set_input 'echo DOE^JANE pixels > scan.dcm; gzip scan.dcm; mv scan.dcm.gz copy'
expect_exit 0 sh -c '
  gzip -dc < in/copy | cut -d" " -f2 | gzip > out/a.nii.gz'
expect_report <<'END'
released file   0600 "out/a.nii.gz": it's listed and has no marker, so it gets the policy's mode 0640
1 released, 0 repaired, 0 withheld
END

# Markers are reported with their entries.
new_case
set_policy '"DOE^JANE", "Müller"' "$everything"
set_input 'echo DOE^JANE Müller pixels > scan.dcm'
expect_exit 1 sh -c '
  mkdir w; cd w; mkdir day1; seq 500 > day1/a.csv; tar czf ../out/clean.tgz day1
  zip -qr ../out/clean.zip day1; zip -q - day1/a.csv | cat > ../out/piped.zip
  (seq 500; printf "M\334LLER") > b.csv; gzip -c ../in/scan.dcm > day1/c.nii.gz
  zip -q inner.zip day1/a.csv day1/c.nii.gz
  tar czf ../out/nested.tgz day1/a.csv b.csv inner.zip day1/c.nii.gz
  zip -q -fz ../out/wide.zip day1/a.csv day1/c.nii.gz; echo x > doe^jane.txt
  tar czf ../out/named.tgz doe^jane.txt; cd ..; rm -r w'
expect_report <<'END'
released file   0600 "out/clean.tgz": it's listed and has no marker, so it gets the policy's mode 0640
released file   0600 "out/clean.zip": it's listed and has no marker, so it gets the policy's mode 0640
withheld file   0600 "out/named.tgz": it contains the marker "DOE^JANE" (entry "doe^jane.txt")
withheld file   0600 "out/nested.tgz": it contains the marker "DOE^JANE" (entry "inner.zip"); it contains the marker "Müller" (entry "b.csv")
released file   0600 "out/piped.zip": it's listed and has no marker, so it gets the policy's mode 0640
withheld file   0600 "out/wide.zip": it contains the marker "DOE^JANE" (entry "day1/c.nii.gz"); it contains the marker "Müller" (entry "day1/c.nii.gz")
3 released, 0 repaired, 3 withheld
END
for name in clean.tgz clean.zip piped.zip; do cmp run/{released,private/work/out}/$name; done

# Damage, encryption and other compression.
new_case
expect_exit 1 sh -c '
  mkdir w; cd w; seq 500 > a.csv; gzip -k a.csv; head -c 100 a.csv.gz > cut.gz; cp cut.gz ../out
  ln ../out/cut.gz ../out/cut2.gz; (cat a.csv.gz; echo more) > ../out/extra.gz
  (cat a.csv.gz; head -c 512 /dev/zero) > ../out/padded.gz; tar cf ../out/inner.tar a.csv cut.gz
  zip -q a.zip a.csv; cat a.zip a.zip > ../out/joined.zip
  zip -q -P secret ../out/locked.zip a.csv; xz -c a.csv > ../out/scan.nii; cd ..; rm -r w'
expect_report <<'END'
withheld file   0600 "out/cut.gz": it's damaged
withheld file   0600 "out/cut2.gz" (hard link to "out/cut.gz"): it's damaged
withheld file   0600 "out/extra.gz": it's damaged
withheld file   0600 "out/inner.tar": it's damaged (entry "cut.gz")
withheld file   0600 "out/joined.zip": it's damaged
withheld file   0600 "out/locked.zip": it's encrypted (entry "a.csv")
released file   0600 "out/padded.gz": it's listed and has no marker, so it gets the policy's mode 0640
withheld file   0600 "out/scan.nii": it uses unsupported compression
1 released, 0 repaired, 7 withheld
END

# Entries that are unsafe to unpack.
new_case
expect_exit 1 sh -c '
  mkdir w; cd w; echo x > a..b; chmod 666 a..b; tar cf ../out/fine.tar a..b
  ln -s /etc/passwd users; zip -qy ../out/link.zip a..b users; gzip -c ../in/scan.dcm > s.gz
  echo x > tool; chmod 4700 tool; tar cf ../out/both.tar users tool s.gz
  tar czf ../out/setid.tgz tool; tar cPf ../tmp/up.tar ../w/a..b; cd ..; rm -r w'
expect_report <<'END'
withheld file   0600 "out/both.tar": it contains the marker "DOE^JANE" (entry "s.gz"); it's unsafe to unpack (entry "users")
released file   0600 "out/fine.tar": it's listed and has no marker, so it gets the policy's mode 0640
withheld file   0600 "out/link.zip": it's unsafe to unpack (entry "users")
withheld file   0600 "out/setid.tgz": it's unsafe to unpack (entry "tool")
withheld file   0600 "tmp/up.tar": it's unsafe to unpack (entry "../w/a..b"); it isn't in out/
1 released, 0 repaired, 4 withheld
END

# A zip's first fault goes by the order of its entries, and a repeated marker is given once.
new_case
set_policy "$jane, $jane" "$everything"
expect_exit 1 sh -c '
  mkdir w; cd w; seq 500 > a.csv; ln -s a.csv link; gzip -c ../in/scan.dcm > s.gz
  zip -qy first.zip link; zip -q -P secret first.zip a.csv
  zip -q -P secret second.zip a.csv; zip -qy second.zip link
  zip -q0 whole.zip s.gz a.csv; head -c 500 whole.zip > cut.zip
  cp cut.zip first.zip second.zip ../out; cp ../in/scan.dcm ../out/plain; cd ..; rm -r w'
expect_report <<'END'
withheld file   0600 "out/cut.zip": it contains the marker "DOE^JANE" (entry "s.gz"); it's damaged
withheld file   0600 "out/first.zip": it's unsafe to unpack (entry "link")
withheld file   0600 "out/plain": it contains the marker "DOE^JANE"
withheld file   0600 "out/second.zip": it's encrypted (entry "a.csv")
0 released, 0 repaired, 4 withheld
END

# The limits on size and depth.
new_case
set_policy "$jane" "$everything" '"max_unpacked_bytes": 1000'
expect_exit 1 sh -c '
  mkdir w; cd w; head -c 1000 /dev/zero | gzip > ../out/at.gz
  head -c 1001 /dev/zero | gzip > ../out/over.gz; gzip < ../out/at.gz > ../out/twice.gz
  head -c 600 /dev/zero > a; cp a b; zip -q ../out/sum.zip a b; zip -q0 ../out/stored.zip a b
  printf x | gzip | gzip | gzip | gzip | gzip | gzip | gzip | gzip > ../out/deep8.gz
  gzip < ../out/deep8.gz > ../out/deep9.gz; cd ..; rm -r w'
expect_report <<'END'
released file   0600 "out/at.gz": it's listed and has no marker, so it gets the policy's mode 0640
released file   0600 "out/deep8.gz": it's listed and has no marker, so it gets the policy's mode 0640
withheld file   0600 "out/deep9.gz": it's nested too deeply
withheld file   0600 "out/over.gz": it unpacks to more than 1000 bytes
released file   0600 "out/stored.zip": it's listed and has no marker, so it gets the policy's mode 0640
withheld file   0600 "out/sum.zip": it unpacks to more than 1000 bytes
withheld file   0600 "out/twice.gz": it unpacks to more than 1000 bytes
3 released, 0 repaired, 4 withheld
END

new_case
set_policy "$jane" "$everything" '"max_unpacked_bytes": 0'
expect_exit 2 sh -c 'echo x > out/a.png'
expect_text errors max_unpacked_bytes
expect_report < /dev/null

# The same files as results, and then as inputs. An input with a fault isn't said to have no marker,
# unless it's only unsafe to unpack.
new_case
set_policy '"DOE^JANE", "ROE^RICH"' "$everything"
make_files='echo pixels > a.txt; (seq 1000; echo DOE^JANE pixels; seq 1000) | xz > b.xz; ln -s a.txt link
  tar cf c.tar link; tar cf d.tar link b.xz; rm link; (echo ROE^RICH | gzip; echo more) > e.gz'
expect_exit 1 sh -c "cd out; $make_files"
expect_report <<'END'
released file   0600 "out/a.txt": it's listed and has no marker, so it gets the policy's mode 0640
withheld file   0600 "out/b.xz": it uses unsupported compression
withheld file   0600 "out/c.tar": it's unsafe to unpack (entry "link")
withheld file   0600 "out/d.tar": it's unsafe to unpack (entry "link")
withheld file   0600 "out/e.gz": it contains the marker "ROE^RICH"; it's damaged
warning: no input contains the marker "ROE^RICH"
1 released, 0 repaired, 4 withheld
END
set_input "$make_files"
expect_exit 0 sh -c 'echo x > out/a.png'
expect_report <<'END'
released file   0600 "out/a.png": it's listed and has no marker, so it gets the policy's mode 0640
warning: "in/a.txt" contains no marker, so a copy of it wouldn't be noticed
warning: "in/b.xz" couldn't be searched in full
warning: "in/c.tar" contains no marker, so a copy of it wouldn't be noticed
warning: "in/d.tar" couldn't be searched in full
warning: "in/e.gz" couldn't be searched in full
warning: the marker "DOE^JANE" wasn't found in any input
1 released, 0 repaired, 0 withheld
END
