# A hind limb in two slanted photos. Only the first shows the scale card.
unit mm
known card1     0  0
known card2    80  0
known card3    80 50
known card4     0 50
known card-dot 20 35  # Off-centre, so that it shows if the corners are misnamed.

photo overview
  click card1      420  2700
  click card2     2035  2771
  click card3     2094  1970
  click card4      615  1881
  click card-dot   948  2134
  click hip       1153  1086
  click knee      1978   932
  click pit       2370  1813
  click crack     3139  1751
  click chip      3025   770
  click shell     2307   798
  # An outline is closed if it ends where it starts.
  trace femur 1153 1086  1206 1142  1365 1076  1777 999  1949 1004  1978 932  1925 876  1766 942  1354 1019  1182 1014  1153 1086

# Four marks in the rock tie this photo to the first.
photo foot
  click pit       1110  2489
  click crack     2132  2091
  click chip      1558   435
  click shell      494   744
  click knee        62  1119
  click ankle     1773  1570
  click toe       2419   986
  trace tibia 62 1119  121 1243  478 1277  1333 1503  1661 1649  1773 1570  1714 1446  1357 1412  502 1186  174 1040  62 1119
  trace foot 1773 1570  1856 1596  1957 1449  2280 1157  2437 1071  2419 986  2336 960  2235 1107  1912 1399  1755 1485  1773 1570
  trace claw 2419 986  2500 900  2600 880  2690 930

bone femur hip knee
bone tibia knee ankle
bone foot ankle toe
total leg femur tibia foot
