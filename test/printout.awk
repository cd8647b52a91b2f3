# awk -f printout.awk roster.csv teams.csv PRINTOUT
#
# Checks every line of a printout against the two files, and prints its total in hundredths. The
# printout only gets to choose who swims where. Times in the roster have to be written as 75.25.
# If there are categories, they and the sexes are the next columns, and a sex is one capital. Any
# named swimmers come after the category, with a column for each stroke.

function refuse(why) {
  print "line " FNR ": " why > "/dev/stderr"
  refused = 1
  exit 1
}

function expect_line(expected) {
  $1 = $1  # Squeezes the spaces.
  if ($0 != expected) refuse("expected \"" expected "\", but got \"" $0 "\"")
}

function written(time) {
  if (time < 6000) return sprintf("%d.%02d", time / 100, time % 100)
  return sprintf("%d:%02d.%02d", time / 6000, time % 6000 / 100, time % 100)
}

BEGIN {
  split("Backstroke Breaststroke Butterfly Freestyle", title, " ")
  men_in["men"] = 4
  men_in["women"] = 0
  men_in["mixed"] = 2
}

FILENAME != ARGV[3] {
  if (FNR == 1) next
  split($0, cell, ",")
}

FILENAME == ARGV[1] {
  age[cell[1]] = cell[2]
  sex[cell[1]] = cell[7]
  for (stroke = 1; stroke <= 4; stroke++) {
    if (split(cell[stroke + 2], part, ".") == 2) best[cell[1], stroke] = 100 * part[1] + part[2]
  }
  next
}

FILENAME == ARGV[2] {
  teams++
  name[teams] = cell[1]
  lowest[teams] = cell[2]
  highest[teams] = cell[3]
  category[teams] = cell[4]
  if (cell[4] != "") shows_sex = 1
  for (stroke = 1; stroke <= 4; stroke++) named[teams, stroke] = cell[stroke + 4]
  next
}

# A team takes seven lines: its heading, the four strokes, their sums and a blank.
{
  lines++
  team = int((lines - 1) / 7) + 1
  row = (lines - 1) % 7
  if (team > teams) {
    expect_line("Total time: " written(total))
  } else if (row == 0) {
    entered = category[team] == "choose" ? substr($2, 2, length($2) - 2) : category[team]
    if (category[team] != "" && !(entered in men_in)) refuse("there's no such category")
    kind = entered == "" ? "" : entered ", "
    expect_line(name[team] " (" kind "age sum " lowest[team] " to " highest[team] ")")
    ages = together = men = women = 0
  } else if (row <= 4) {
    if (!(($2, row) in best)) refuse($2 " has no time for this stroke")
    if (swims[$2]++) refuse($2 " swims twice")
    if (named[team, row] != "" && named[team, row] != $2) refuse(named[team, row] " was named")
    expect_line(title[row] " " $2 (shows_sex ? " " sex[$2] : "") " " age[$2] " " written(best[$2, row]))
    men += sex[$2] == "M"
    women += sex[$2] == "F"
    ages += age[$2]
    together += best[$2, row]
  } else if (row == 5) {
    if (ages < lowest[team] || ages > highest[team]) refuse("the team is outside its bracket")
    if (entered != "" && (men != men_in[entered] || men + women != 4)) refuse("it isn't " entered)
    expect_line("Together " ages " " written(together))
    total += together
  } else {
    expect_line("")
  }
}

END {
  if (refused) exit 1
  if (lines != 7 * teams + 1) refuse("there are " lines + 0 " lines for " teams " teams")
  print total
}
