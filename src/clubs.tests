// The rosters that several tests of the whole command share.
pub const club = """
  name,age,back,breast,fly,free
  Ann,62,30.10,36.00,29.50,26.00
  Bo,28,31.00,,30.25,27.10
  Cy,33,,37.45,,28.00
  Dee,41,35.50,41.00,33.00,29.99
  Eli,35,34.00,,,28.40
  Flo,66,44.20,1:01.05,,37.00
  Gus,58,41.00,47.30,,35.15
  Hal,71,,52.00,,38.60
  Ida,25,45.00,,,39.00
  """

pub const club_of_ten = """
  name,age,back,breast,fly,free
  Ann,62,38.10,36.00,34.20,30.50
  Bo,28,31.00,,30.25,27.10
  Cy,33,35.55,37.45,,29.80
  Dee,41,39.63,44.10,33.00,31.90
  Eli,35,34.00,40.20,35.15,30.05
  Flo,66,44.20,1:01.05,,37.00
  Gus,58,,43.80,38.63,35.15
  Hal,71,47.90,50.12,,38.60
  Mary Jo,47,41.33,42.75,39.40,33.46
  Kim,52,43.01,46.88,41.77,35.92
  """

pub const club_of_ten_with_sexes = """
  name,sex,age,back,breast,fly,free
  Ann,F,62,38.10,36.00,34.20,30.50
  Bo,M,28,31.00,,30.25,27.10
  Cy,M,33,35.55,37.45,,29.80
  Dee,F,41,39.63,44.10,33.00,31.90
  Eli,M,35,34.00,40.20,35.15,30.05
  Flo,F,66,44.20,1:01.05,,37.00
  Gus,M,58,,43.80,38.63,35.15
  Hal,M,71,47.90,50.12,,38.60
  Mary Jo,F,47,41.33,42.75,39.40,33.46
  Kim,F,52,43.01,46.88,41.77,35.92
  """

// The club of ten, with another column that's blank for all but the swimmers in `cells`.
pub fn club_with_column(heading: Str, cells: [(Str, Str)], others: Str = "") -> Text {
  rows = club_of_ten.lines()
  var sheet = "{rows[0]},{heading}\n"
  for row in rows[1..] {
    cell = cells.first_where(((name, _)) => row.starts_with(name))?.1 else others
    sheet.add("{row},{cell}\n")
  }

  sheet
}
