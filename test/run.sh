#!/bin/sh
# Runs the built program, $PROGRAM, in an empty folder.
set -eu

printf 'name,proportion,order,birefringence\nQuartz,1,1,0.009\n' > rock.csv
"$PROGRAM" rock.csv --out a --size 200
"$PROGRAM" rock.csv --out b --size 200
test "$(ls a/loop | wc -l)" -eq 72
diff -r a b
"$PROGRAM" --help | grep -q usage
