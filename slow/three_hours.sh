#!/bin/sh
# Runs test/feature_film.py on a three-hour film, whose copies take minutes to weigh. The gate doesn't
# run it, so use: PROGRAM=out/prefetch slow/three_hours.sh
exec "$(dirname "$0")/../test/feature_film.py" typed --hours 3
