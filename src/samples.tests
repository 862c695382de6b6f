// Pieces of surveys that several modules' tests share.

pub const card = """
  known a 0 0
  known b 10 0
  known c 10 10
  known d 0 10

  """

// The card from straight above, at 10 pixels to a unit. More clicks can follow.
pub const straight = """
  photo straight
  click a 0 0
  click b 100 0
  click c 100 100
  click d 0 100

  """

// The card at a slant. The place (x, y) shows at ((100x + 50y) / (10 + y), 100y / (10 + y)), so the
// horizon is the row of pixels at 100.
pub const slanted = """
  photo slanted
  click a 0 0
  click b 100 0
  click c 75 50
  click d 25 50

  """

// The same view in a photo called s, and then with ten times the pixels, so that the horizon is the
// row at 1000.
pub const small_slant: Text = slanted.replace("slanted", "s")
pub const large_slant = """
  photo s
  click a 0 0
  click b 1000 0
  click c 750 500
  click d 250 500

  """

// Clicks that follow `slanted`, on the places (20, 0), (30, 0), (30, 10) and (20, 10).
pub const shared_clicks = """
  click e 200 0
  click f 300 0
  click g 175 50
  click h 125 50

  """

// A photo without the card, which shows those four landmarks upside down.
pub const detail = """
  photo detail
  click e 500 500
  click f 300 500
  click g 300 300
  click h 500 300

  """

// Clicks that follow `slanted`, on the places (0, 15), (30, 15) and (60, 40), and two bones.
pub const leg = """
  click hip 30 60
  click knee 150 60
  click toe 160 80
  bone femur hip knee
  bone shin knee toe

  """

// A card of a real size.
pub const scale_card = """
  unit mm
  known c1 0 0
  known c2 80 0
  known c3 80 50
  known c4 0 50

  """

// A hind limb in two photos. A trace can follow either part.
pub const limb_overview = """
  unit mm
  known card1 0 0
  known card2 80 0
  known card3 80 50
  known card4 0 50
  known card-dot 20 35
  photo overview
  click card1 420 2700
  click card2 2035 2771
  click card3 2094 1970
  click card4 615 1881
  click card-dot 948 2134
  click hip 1153 1086
  click knee 1978 932
  click pit 2370 1813
  click crack 3139 1751
  click chip 3025 770
  click shell 2307 798

  """

pub const limb_foot = """
  photo foot
  click pit 1110 2489
  click crack 2132 2091
  click chip 1558 435
  click shell 494 744
  click knee 62 1119
  click ankle 1773 1570
  click toe 2419 986
  bone femur hip knee
  bone tibia knee ankle
  bone foot ankle toe

  """
