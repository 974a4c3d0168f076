# The words as the board would write them, and then what to write instead.
Room = r
min = m
Arrived = arr
Overrun = ovr
Carla = Ca
Mrs Lee = Lee
Mr Diaz = Diaz
