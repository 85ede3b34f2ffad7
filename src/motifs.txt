// The built-in collection. Each motif is a name and one repeat of its chart, as it looks when it's
// knitted: . is the main color and # is the contrast.

seeds
#.

checks
#.
.#

ladder
##
#.
##

pickets
.#.
.#.
###

crosses
..#.
.###
..#.

zigzag
..#.
.#.#
#...

chain
.###
##.#
.###

teeth
..#.
.###
####

buds
.#.#.
#####
.###.
..#..

waves
..###
.##.#
.##..
#####

hearts
.##.##
.#####
..###.
...#..

lozenges
...#..
..#.#.
.#.#.#
..#.#.
...#..

peaks
...#..
..###.
.##.##
##...#
#..#..

tulips
.#.#.#
.#####
..###.
#..#..
.#.#.#
..###.
...#..

birds
.#...#.
..#.#..
#..#..#

key
.######
.#....#
.#.##.#
.#.#..#
##.####

diamonds
#...#...
...###..
..##.##.
.##.#.##
..##.##.
...###..
#...#...

pines
#...#...
...###..
..#.#.#.
...###..
..#####.
.#..#..#
..#####.
.###.###
#...#...

feathers
#...#...
#..###..
#.#####.
..##.##.
.##...##
.##.#.##
##..#..#
#..###..
#.##.##.

snowflakes
#...#.#...
..#..#..#.
...#.#.#..
.#..###..#
#.###.###.
.#..###..#
...#.#.#..
..#..#..#.
#...#.#...

roses
#...#...#...
#...##.##...
#...##.##...
.###.#.#.###
..###.#.###.
#....#.#....
..###.#.###.
.###.#.#.###
#...##.##...
#...##.##...
#...#...#...

noughts and crosses
##...###...#
.##.##.##.##
..###.#.###.
#..#.###.#..
..###.#.###.
.##.##.##.##
##...###...#

stars
#...#.....#...
#...##...##...
#...###.###...
.####.#.#.####
..####.#.####.
#.....###.....
..####.#.####.
.####.#.#.####
#...###.###...
#...##...##...
#...#.....#...
