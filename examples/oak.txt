# The oak by the gate. Foliage is in square meters of leaf.
season 2025
branch trunk 0
  branch leader 40 on trunk
  branch north 12 on trunk
    branch north-tip 6 on north
  branch south 20 on trunk
    branch south-low 14 on south
  branch east 8 on trunk
cut south-low east   # clearance over the road

season 2026
foliage leader 46   # regrowth
branch sprout 3 on south
branch west 9 on trunk
branch stub 0 on trunk
dead stub
cut north-tip
