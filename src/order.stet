// The welds in the order that the robot lays them.
import ./corners { Corners }
import ./geometry { Gap, Millimeters, Point, distance, gap }
import ./seam { Seam }
import ./weld { Weld, avoids_corners, starts_at_nearer_end }

pub type Order { pub readonly corners: Corners, pub readonly welds: List<Weld> = [] }
  // No seam is welded twice.
  claim every i in 0..@welds.size {
    every j in 0..i { @welds[i].seam.name != @welds[j].seam.name }
  }
  claim every weld in @welds { avoids_corners(weld, @corners) }
  // A seam's nearer end is measured from where the seam before it stops.
  claim every i, weld in @welds {
    starts_at_nearer_end(weld, @corners, if i == 0 { none } else { @welds[i - 1].stop() })
  }
  // Whatever is done to an order, it only gains or loses a weld at its end.
  claim every method {
    identical(@corners, old @corners) and differ_only_at_end(old @welds, @welds)
  }

pub spec fn differ_only_at_end(before: [Weld], after: [Weld]) -> Bool {
  shared = min(before.size, after.size)
  max(before.size, after.size) <= shared + 1 and identical(before[..shared], after[..shared])
}

pub fn Order.new(take corners: Corners) -> Order { Order { corners } }

pub spec fn Order.has(self, seam: Seam) -> Bool {
  any weld in @welds { weld.seam.name == seam.name }
}

// Returns false if the seam is already in the order.
pub fn Order.append(edit self, seam: Frozen<Seam>) -> Bool {
  claim result == every weld in old @welds { weld.seam.name != seam.name }
  claim identical(
    @welds,
    if result { old @welds + [(old self).next_weld(seam)] } else { old @welds },
  )

  if @welds.any(weld => weld.seam.name == seam.name) { return false }
  @welds.push(@next_weld(seam))
  true
}

// How the seam would be run if it were appended now.
pub fn Order.next_weld(self, seam: Frozen<Seam>) -> Weld {
  claim identical(result.seam, seam)
  claim avoids_corners(result, @corners) and starts_at_nearer_end(result, @corners, @torch())

  Weld(seam, @corners, @torch())
}

pub fn Order.remove_last(edit self) -> Weld? {
  claim identical(@welds, (old @welds)[..max((old @welds).size - 1, 0)])

  @welds.pop()
}

// Where the last weld leaves the torch.
pub fn Order.torch(self) -> Point? {
  claim if @welds.is_empty() {
    result is none
  } else {
    identical(result, some(@welds[@welds.size - 1].stop()))
  }

  if @welds.last() is some(weld) { weld.stop() } else { none }
}

// The torch's move to this weld from the one before it. The first weld has none.
pub fn Order.gap_before(self, index: Size) -> Gap? {
  require index < @welds.size

  claim (result is none) == (index == 0)
  claim if result is some(move) {
    identical(move, gap(@welds[index - 1].stop(), @welds[index].start()))
  }

  if index == 0 { none } else { gap(@welds[index - 1].stop(), @welds[index].start()) }
}

pub fn Order.travel(self) -> Millimeters {
  claim result.units == micrometers_between(@welds)

  var total: Millimeters = 0
  for index in 0..@welds.size {
    if @gap_before(index) is some(move) { total += move.length }
  }

  total
}

// The sum of the distances from each weld's stop to the next one's start.
spec fn micrometers_between(welds: [Weld]) -> Int {
  if welds.size < 2 { return 0 }
  last = welds.size - 1
  micrometers_between(welds[..last]) + distance(welds[last - 1].stop(), welds[last].start()).units
}
