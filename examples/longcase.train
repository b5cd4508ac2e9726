# An eight-day longcase clock with a seconds pendulum.
arbor barrel: wheel 96
arbor centre: pinion 8, wheel 60, cannon 36
arbor third:  pinion 8, wheel 56
arbor scape:  pinion 7, wheel 30
mesh barrel.wheel centre.pinion
mesh centre.wheel third.pinion
mesh third.wheel scape.pinion
escape scape.wheel

# The motion work. The hour pipe turns around the centre arbor, so it's an arbor of its own.
arbor motion: wheel 36, pinion 6
arbor pipe:   wheel 72
mesh centre.cannon motion.wheel
mesh motion.pinion pipe.wheel

hand hour on pipe
hand minute on centre
hand second on scape

drive centre clockwise 1 turn per hour
