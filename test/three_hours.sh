#!/bin/sh
# Replays the plan of a three-hour film. Weighing its copies takes minutes, so that's left to slow/.
exec "$(dirname "$0")/feature_film.py" unweighed --hours 3
