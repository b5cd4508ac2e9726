# The third arbor is missing, with its pinion and its wheel.
arbor centre: wheel 60
arbor third:  pinion 6..12, wheel 40..80
arbor scape:  pinion 7, wheel 30
mesh centre.wheel third.pinion
mesh third.wheel scape.pinion
escape scape.wheel
hand minute on centre
hand second on scape
drive centre clockwise 1 turn per hour
want 3600 beats per hour
