name: Rail Fence
units: cm
square: 4
blocks: 30
fabric: A D = plum #5b2a57
fabric: B E = rose #cf7f95
fabric: C F = linen #efe6d5

AAADEF
BBBDEF
CCCDEF
FEDCCC
FEDBBB
FEDAAA
