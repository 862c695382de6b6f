// Pieces of surveys that several modules' tests share.

pub const card = """
  known a 0 0
  known b 10 0
  known c 10 10
  known d 0 10

  """

// The card from straight above, at 10 pixels to a unit. More clicks can follow.
pub const straight = """
  photo straight
  click a 0 0
  click b 100 0
  click c 100 100
  click d 0 100

  """

// The card at a slant. The place (x, y) shows at ((100x + 50y) / (10 + y), 100y / (10 + y)), so the
// horizon is the row of pixels at 100.
pub const slanted = """
  photo slanted
  click a 0 0
  click b 100 0
  click c 75 50
  click d 25 50

  """

// Clicks that follow `slanted`, on the places (20, 0), (30, 0), (30, 10) and (20, 10).
pub const shared_clicks = """
  click e 200 0
  click f 300 0
  click g 175 50
  click h 125 50

  """

// A photo without the card, which shows those four landmarks upside down.
pub const detail = """
  photo detail
  click e 500 500
  click f 300 500
  click g 300 300
  click h 500 300

  """

// Clicks that follow `slanted`, on the places (0, 15), (30, 15) and (60, 40), and two bones.
pub const leg = """
  click hip 30 60
  click knee 150 60
  click toe 160 80
  bone femur hip knee
  bone shin knee toe

  """
