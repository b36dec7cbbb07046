# Each line is a bib, a climb's number and marks: attempt, zone, top or done. For example:
#
#   11 1 attempt
#   11 1 attempt zone top
#   12 1 attempt zone attempt done
