............................................................................................#################...........................................................................................
..............................................................~~~~..........................#################...........................................................................................
......~~~~..................................................................................#################.....................~~~~~.................................................................
...............................~~~~~........................................................#################...........................................................................................
........................................................................................................#####...........................................................................................
........................................................................................................#####.......................................................................................F...
........................................................................................................#####.......................................................................................F...
......................................................................................===...............#####..................................................#####................................F...
.....................................................................######.............................#####..................................................#####......................##############
.......................######.........C..............................######.....C.......................%%%%%.....C....................................#####...#####...###############....##############
..S....................######.........C.........######.....################.....C.......................%%%%%.....C.....^^.............................#####...#####...###############....##############
#############..#######################################.....#################################################################################################...#####...#################################
#############..#######################################.....#################################################################################################...#####...#################################
#############..#######################################^^^^^#################################################################################################...#####...#################################
