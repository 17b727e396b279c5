# The night before a milestone
build moon-1 moonbase pc
build moon-2 moonbase pc
build kart-1 kart switch
build moon-3 moonbase ps5
build kart-2 kart switch
build unlucky moonbase pc
build kart-3 kart switch
build moon-4 moonbase ps5
build moon-5 moonbase pc
build kart-4 kart switch
