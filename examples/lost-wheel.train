# The third wheel is missing, and the pendulum beats seconds.
arbor centre: wheel 64
arbor third:  pinion 8, wheel ?
arbor scape:  pinion 8, wheel 30
mesh centre.wheel third.pinion
mesh third.wheel scape.pinion
escape scape.wheel
hand minute on centre
hand second on scape
drive centre clockwise 1 turn per hour
want 3600 beats per hour
