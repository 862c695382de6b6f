# A scale card of 80 by 50 mm, with a dot on it, lies on the slab.
unit mm
known card1 0 0
known card2 80 0
known card3 80 50
known card4 0 50
known dot 20 35

# These are the pixels at which the card and three joints appear in the photo.
photo leg
click card1 420 2700
click card2 2035 2771
click card3 2094 1970
click card4 615 1881
click dot 948 2134
click hip 1153 1086
click knee 1978 932
click ankle 2950 1406

bone femur hip knee
bone tibia knee ankle
