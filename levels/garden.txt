colors RGBY
#....#
..R...
...#..
.Y....
