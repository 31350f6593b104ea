# A bracket: a web and two gussets on a base plate, with a lifting lug and a boss.

seam web-front
  20 60 0 corner
  220 60 0

seam web-back
  20 70 0
  220 70 0 corner

seam gusset-left
  60 10 0
  60 60 0 corner
  60 60 80

seam gusset-right
  180 10 0
  180 60 0 corner
  180 60 80

seam lug
  100 65 120 corner
  140 65 120 corner

# A closed seam, which begins and ends in the middle of a side.
seam boss
  120 90 0
  140 90 0 corner
  140 130 0 corner
  100 130 0 corner
  100 90 0 corner
  120 90 0
