name: Nine Patch
square: 2
blocks: 12
fabric: A = navy #27406b
fabric: B = cream #f1e8d0

ABA
BAB
ABA
