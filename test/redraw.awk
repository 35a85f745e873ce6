# Prints a chair file with its members drawn at the sizes in a report's cutting list. Run it as
# `awk -f redraw.awk REPORT CHAIR`.

NR == FNR {
  if (/^Cutting list/) {
    getline
    for (i = 1; i <= NF; i++) if ($i == "cut") column = i
  } else if (NF == 0) {
    column = 0
  } else if (column) {
    cut[$1] = $column
  }
  next
}

$1 == "member" { $4 = cut[$2] }

{ print }
