# These numbers are made up. Use your team's own.
# Each row is the highest nominal voltage that it covers, and the smallest gap in millimeters.
15, 0.5
40, 1
60, 1.5
150, 2.5
500, 4
