colors RGBYPO
##.....##
#.......#
.........
...R.R...
....#....
...B.B...
.........
#.......#
##.....##
