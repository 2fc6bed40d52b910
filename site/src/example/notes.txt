# A mark such as P goes right after a start time, as in 7:25P.
P: Not on Fridays.
