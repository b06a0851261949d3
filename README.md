# Chase the Missing Angle

A command that makes angle-chasing puzzles from the facts that a class has covered.
