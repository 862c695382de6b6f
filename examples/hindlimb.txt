# A hind limb in two slanted photos. Only the first shows the scale card.
unit mm
known card1     0  0
known card2    80  0
known card3    80 50
known card4     0 50
known card-dot 20 35  # Off-centre, so that it shows if the corners are misnamed.

photo overview
  click card1      420  2700
  click card2     2035  2771
  click card3     2094  1970
  click card4      615  1881
  click card-dot   948  2134
  click hip       1153  1086
  click knee      1978   932
  click pit       2370  1813
  click crack     3139  1751
  click chip      3025   770
  click shell     2307   798

# Four marks in the rock tie this photo to the first.
photo foot
  click pit       1110  2489
  click crack     2132  2091
  click chip      1558   435
  click shell      494   744
  click knee        62  1119
  click ankle     1773  1570
  click toe       2419   986

bone femur hip knee
bone tibia knee ankle
bone foot ankle toe
