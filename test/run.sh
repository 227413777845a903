#!/bin/sh
# Runs the built program, $PROGRAM, in an empty folder.
set -eu

printf 'name,proportion,order,birefringence\nQuartz,1,1,0.009\n' > rock.csv
test "$("$PROGRAM" rock.csv)" = Quartz
"$PROGRAM" --help | grep -q usage
