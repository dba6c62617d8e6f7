#!/bin/sh
# Follows the advice for a one-hour EDL with black in it. Its plan must be that of the same shots typed
# by hand, and is replayed.
exec "$(dirname "$0")/feature_film.py" from_edl
