#!/bin/bash
# Hands the data to the built program in every way that a shell can, and aims the picture or the
# table at the data's file. Each run has to be refused, and has to work when it's aimed elsewhere.
set -u

printf 'Coffee,Rent\n1,10\n2,20\n3,15\n' > original.csv
cp original.csv in.csv
ln -s in.csv symbolic.csv
ln in.csv hard.csv
failures=0

is_data_kept() {
  cmp -s in.csv original.csv && cmp -s symbolic.csv original.csv && cmp -s hard.csv original.csv
}

# Takes the exit code, the command, and perhaps words that its message has to have.
check() {
  expected_code=$1
  cat original.csv > in.csv
  eval "$2" 2> err
  code=$?
  if [ $code != "$expected_code" ] || ! is_data_kept; then
    echo "$2: exited with $code, and the data starts $(head -c 11 in.csv) and ends $(tail -1 in.csv)"
    failures=$((failures + 1))
    # A save may have replaced the file or a link, which would part them.
    ln -sf in.csv symbolic.csv
    ln -f in.csv hard.csv
  elif [ $# = 3 ] && ! grep -qF "$3" err; then
    echo "$2: expected '$3', but got: $(cat err)"
    failures=$((failures + 1))
  fi
}

sorry() { "$PROGRAM" "$@"; }

direct=('sorry in.csv' 'sorry symbolic.csv' 'sorry hard.csv' 'sorry < in.csv' 'sorry - < hard.csv')
hidden=('cat in.csv | sorry' 'head -3 in.csv | sorry -' 'sorry <(cat in.csv)' 'sorry <> in.csv')

for name in in.csv symbolic.csv hard.csv; do
  for writing in "-o $name" "-o /dev/null --table $name"; do
    for reading in "${direct[@]}"; do check 2 "$reading $writing" 'would overwrite the data'; done
    for reading in "${hidden[@]}"; do check 2 "$reading $writing" "isn't a"; done
  done
done

for reading in "${direct[@]}" "${hidden[@]}"; do
  rm -f new.svg
  : > empty.svg
  # The second save replaces the first one's picture.
  for writing in '-o new.svg' '-o new.svg' '-o empty.svg' '> new.svg' '>> new.svg' '-o /dev/null'; do
    check 0 "$reading $writing"
  done

  rm -f new.csv
  : > empty.csv
  for table in new.csv empty.csv '- > new.csv' '>(cat > /dev/null)' /dev/null; do
    check 0 "$reading -o /dev/null --table $table"
  done
done

# Nothing can tell that the shell's own redirection leads to the file behind a pipe.
for reading in "${direct[@]}"; do
  for writing in '>> in.csv' '1<> hard.csv' '-o - >> in.csv' '-o /dev/stdout >> in.csv'; do
    check 2 "$reading $writing"
  done
  for table in '- >> in.csv' '- 1<> hard.csv' '/dev/stdout >> in.csv'; do
    check 2 "$reading -o new.svg --table $table"
  done
done

# A file is as safe when the data comes from another.
cp original.csv other.csv
for reading in 'sorry other.csv' 'sorry < other.csv' 'cat other.csv | sorry'; do
  for name in in.csv symbolic.csv hard.csv .; do
    check 2 "$reading -o $name --table unwritten"
    check 2 "$reading -o unwritten --table $name"
  done
done
check 1 'test -e unwritten'

# So is one that the pipe only fills once the command has started.
for writing in '-o in.csv' '-o /dev/null --table in.csv'; do
  check 2 ": > in.csv; { sleep 0.3; tee in.csv; } < other.csv | sorry $writing"
done

# A stream is added to, and not replaced, so it can lead to any file.
echo Notes > log
for writing in '-o /dev/stdout >>' '-o /dev/null --table /dev/fd/1 >>' '-o /dev/stderr 2>>'; do
  check 0 "sorry in.csv $writing log && grep -q Notes log"
done

# The table doesn't take the picture's place either, whether or not that exists yet.
ln -s . here
ln -s same.svg link.svg
for writing in '-o same.svg --table here/same.svg' '-o same.svg --table link.svg' \
  '-o link.svg --table same.svg' '--table same.svg > same.svg' '-o same.svg --table - >> same.svg' \
  '--table /dev/stdout > same.svg' '-o /dev/stdout --table - > >(cat > same.svg)'; do
  rm -f same.svg
  for _ in first second; do
    check 2 "sorry in.csv $writing" 'the same place'
    if grep -qs Encounter same.svg; then
      echo "$writing: the table wasn't kept from the picture's place"
      failures=$((failures + 1))
    fi
  done
done

# A header can look like the start of a picture.
for start in '<5 years' '<svg width'; do
  printf '%s,Rent\n12,900\n14,950\n13,940\n' "$start" > original.csv
  for reading in "${hidden[@]}"; do check 2 "$reading -o in.csv"; done
done

# Bash hands over a here-string as a temporary file, if it's too long for a pipe.
(echo Coffee,Rent; seq 10000 | sed 's/.*/&,&/') > original.csv
check 2 'sorry -o in.csv <<< "$(cat in.csv)"'
check 2 'sorry -o /dev/null --table in.csv <<< "$(cat in.csv)"'

# An earlier table can be the data, whole or in part.
printf 'Month,Coffee,Rent\nJan,1,10\nFeb,2,20\nMar,3,15\nApr,1,5\n' |
  sorry -o /dev/null --table - > original.csv 2> err
in_part=('cut -d, -f4,6 in.csv | sorry' 'tail -n +2 in.csv | sorry' 'tr , ";" < in.csv | sorry'
  'tr a-z A-Z < in.csv | sorry' 'sorry <(sed 1s/e/_/g in.csv)' 'sorry <<< "$(sed 1s/e/_/g in.csv)"')
for reading in "${direct[@]}" "${hidden[@]}" "${in_part[@]}"; do
  check 2 "$reading -o /dev/null --table in.csv"
  check 0 "$reading -o /dev/null --table - > new.csv"
done

# Only data that's known to be from another file replaces a table. This one is long enough for the
# shell to copy it to a temporary file.
(echo Coffee,Rent; seq 3000 | sed 's/.*/&,&/') | sorry -o /dev/null --table - > original.csv 2> err
copied=('sorry <<< "$(cat in.csv)"' 'sorry /dev/stdin <<< "$(cat in.csv)"')
for reading in "${copied[@]}" "${hidden[@]//in.csv/other.csv}"; do
  check 2 "$reading -o unwritten --table in.csv"
done
check 1 'test -e unwritten'
for reading in "${direct[@]}" 'sorry /dev/stdin < in.csv'; do
  cp original.csv old.csv
  check 0 "$reading -o /dev/null --table old.csv && ! cmp -s old.csv original.csv"
done

[ $failures = 0 ]
