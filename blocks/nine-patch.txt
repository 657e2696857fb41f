# A checkerboard of nine squares.
ABA
BAB
ABA
