name: Log Cabin
square: 1 1/2
blocks: 20
fabric: G H K L = indigo #2c3e70
fabric: C D = teal #2f7f86
fabric: A = red #b5332e
fabric: I J M = straw #e6cf8f
fabric: B E F = muslin #f4eedd

MMMMMMMK
JIIIIIGK
JFEEECGK
JFBAACGK
JFBAACGK
JFDDDDGK
JHHHHHHK
LLLLLLLL
