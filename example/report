#!/bin/sh
# Stands in for a real report, which would load the revisions that $PERIODS_INPUTS lists.
set -e
{ echo "$PERIODS_REPORT for $PERIODS_PERIOD, from:"; cat "$PERIODS_INPUTS"; } > "$PERIODS_OUTPUT/report.txt"
