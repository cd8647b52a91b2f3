# Draws the clubs of twelve teams that categories.sh and named.sh run. It needs common.sh.

# make_club CATEGORIES AGES SIZE SWAPPED DRAW
#
# Writes roster.csv and teams.csv, and prints the total of one plan: each team takes the next four
# swimmers, in the order of the strokes. That plan keeps the rules, unless some of the first
# swimmers of the first two teams are `swapped` for one of the other sex.
# - categories is what the teams take turns to be. "fixed" is the one that their four swimmers suit,
#   "blank" has no category, and "none" has no category and gets four who are X.
# - ages is "spread", or "generations" for young teams and old teams that can't share a swimmer.
make_club() {
  awk -v categories="$1" -v ages="$2" -v size="$3" -v swapped="$4" -v draw="$5" "$awk_helpers"'
    BEGIN {
      seed = draw * 1000003
      turns = split(categories, turn, ",")
      split("women mixed men", suited, " ")
      print "name,age,back,breast,fly,free,sex" > "roster.csv"
      print "team,lowest,highest,category" > "teams.csv"
      for (i = 0; i < size; i++) {
        team = int(i / 4)
        category = turn[team % turns + 1]
        if (i % 4 == 0) pairs = below(3)
        is_man = i % 4 < 2 * pairs
        if (i % 4 == 0 && team < swapped) is_man = !is_man
        age = ages == "spread" ? 22 + below(61) : (team % 2 ? 66 : 26) + below(8)
        row = "s" i "," age
        for (stroke = 0; stroke < 4; stroke++) {
          time = 2400 + 30 * age + (is_man ? 0 : 400) + below(800)
          has_time = stroke == i % 4 || below(5) > 0
          row = row "," (has_time ? in_seconds(time) : "")
          if (stroke == i % 4 && team < 12) total += time
        }
        print row "," (category == "none" ? "X" : is_man ? "M" : "F") > "roster.csv"
        sum += age
        if (i % 4 == 3 && team < 12) {
          if (category == "fixed") category = suited[pairs + 1]
          if (category == "blank" || category == "none") category = ""

          # Generations get brackets that all differ, so that no two teams are alike.
          lowest = ages == "spread" ? sum - sum % 40 : sum - 5 - team
          print "t" team "," lowest "," (lowest + 39) "," category > "teams.csv"
          sum = 0
        }
      }
      print total
    }'
}
