expect median([]) is none
expect median([0.35]) == some(0.35)
expect median([0.4, 90, 0.3]) == some(0.4)
expect median([0.5, 0.2, 0.3, 9]) == some(0.4)
expect median([0.302, 0.301]) == some(0.302)
expect median([0.3, 0.9, 0.3, 0.3]) == some(0.3)
expect median([100, 100]) == some(100)

test "no more than half of the trees are on either side" (volumes: List<Volume>) {
  middle = median(volumes) else return
  expect volumes.count(volume => volume < middle) * 2 <= volumes.size
  expect volumes.count(volume => volume > middle) * 2 <= volumes.size
}
