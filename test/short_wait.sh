#!/bin/sh
# Follows the advice for a one-hour EDL whose wait cuts the filling short. Its plan is replayed, and
# must bear out the report's Pool line.
exec "$(dirname "$0")/feature_film.py" short_wait
