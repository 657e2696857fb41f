# No straight seam runs right across this block, so it needs a partial seam.
name: Bright Hopes
blocks: 9
fabric: A C = pine #2e5d46
fabric: B D = sky #8fbfdc
fabric: E = gold #ecc457

AAAB
DEEB
DEEB
DCCC
