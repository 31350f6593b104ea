// The welds in the order that the robot lays them.
import ./corners { Corners }
import ./geometry { Gap, Millimeters, Point, distance, gap }
import ./seam { Seam }
import ./weld { Weld, obeys_the_rules }

pub type Order { pub readonly corners: Corners, pub readonly welds: List<Weld> = [] }
  // No seam is welded twice.
  claim every i in 0..@welds.size {
    every j in 0..i { @welds[i].seam.name != @welds[j].seam.name }
  }
  // Each weld obeys the rules, with the torch where the one before it stops.
  claim every i, weld in @welds {
    obeys_the_rules(weld, @corners, if i == 0 { none } else { @welds[i - 1].stop() })
  }
  // Whatever is done to an order, it gains or loses at most one seam.
  claim every method {
    identical(@corners, old @corners)
      and (identical(@welds, old @welds)
        or (any at in 0..@welds.size { has_one_more(old @welds, @welds, at) })
        or (any at in 0..=@welds.size { has_one_more(@welds, old @welds, at) }))
  }

// The welds before the extra one are the same, and those after it have the same seams in sequence.
pub spec fn has_one_more(shorter: [Weld], longer: [Weld], at: Int) -> Bool {
  0 <= at <= shorter.size
    and longer.size == shorter.size + 1
    and identical(longer[..at], shorter[..at])
    and every i in at..shorter.size { identical(longer[i + 1].seam, shorter[i].seam) }
}

pub fn Order.new(take corners: Corners, seams: [Frozen<Seam>] = []) -> Order {
  proved require every i in 0..seams.size {
    every j in 0..i { seams[i].name != seams[j].name }
  }

  claim identical(result.corners, old corners) and result.welds.size == seams.size
  claim every i, seam in seams { identical(result.welds[i].seam, seam) }

  var welds = List<Weld>()
  for seam in seams { welds.push(Weld(seam, corners, last_stop(welds))) }
  Order { corners, welds }
}

pub spec fn has_seam(welds: [Weld], seam: Seam) -> Bool {
  any weld in welds { weld.seam.name == seam.name }
}

pub spec fn Order.has(self, seam: Seam) -> Bool { has_seam(@welds, seam) }

pub fn Order.names(self) -> List<Text> { @welds.map(weld => weld.seam.name) }

// Returns false if the seam is already in the order.
pub fn Order.insert(edit self, at: Size, seam: Frozen<Seam>) -> Bool {
  require at <= @welds.size

  claim result == not (old self).has(seam)
  claim if result {
    has_one_more(old @welds, @welds, at) and identical(@welds[at], (old self).weld_at(at, seam))
  } else {
    identical(@welds, old @welds)
  }

  if @welds.any(weld => weld.seam.name == seam.name) { return false }
  @welds.insert(at, @weld_at(at, seam))
  redirect(edit @welds, at + 1)
  true
}

// How the seam would be run if it were inserted there.
pub fn Order.weld_at(self, at: Size, seam: Frozen<Seam>) -> Weld {
  require at <= @welds.size

  claim identical(result.seam, seam) and obeys_the_rules(result, @corners, @torch_before(at))

  Weld(seam, @corners, @torch_before(at))
}

pub fn Order.remove(edit self, at: Size) {
  require at < @welds.size

  claim has_one_more(@welds, old @welds, at)

  _ = @welds.remove(at)
  redirect(edit @welds, at)
}

// Chooses the directions again from `first` on, since each depends on the one before it.
fn redirect(edit welds: List<Weld>, first: Size) {
  // These spell out what the loop does, for the proofs that `insert` and `remove` keep Order's
  // claims. Without them those proofs need a long search.
  claim welds.size == (old welds).size
  claim every i, weld in welds {
    identical(weld.seam, (old welds)[i].seam)
      and weld.needs_run_off_tab == (old welds)[i].needs_run_off_tab
      and weld.has_choice == (old welds)[i].has_choice
      and weld.is_reversed
        == if i >= first and weld.has_choice {
          i > 0
            and distance(welds[i - 1].stop(), weld.seam.last())
              < distance(welds[i - 1].stop(), weld.seam.first())
        } else {
          (old welds)[i].is_reversed
        }
  }

  for at in first..welds.size { welds[at].follow(last_stop(welds[..at])) }
}

// Where the welds before `at` leave the torch.
pub fn Order.torch_before(self, at: Size) -> Point? {
  require at <= @welds.size

  claim if at == 0 { result is none } else { identical(result, some(@welds[at - 1].stop())) }

  last_stop(@welds[..at])
}

fn last_stop(welds: [Weld]) -> Point? {
  if welds.last() is some(weld) { weld.stop() } else { none }
}

// The torch's move to this weld from the one before it. The first weld has none.
pub fn Order.gap_before(self, index: Size) -> Gap? {
  require index < @welds.size

  claim (result is none) == (index == 0)
  claim if result is some(move) {
    identical(move, gap(@welds[index - 1].stop(), @welds[index].start()))
  }

  if index == 0 { none } else { gap(@welds[index - 1].stop(), @welds[index].start()) }
}

pub fn Order.travel(self) -> Millimeters {
  claim result.units == micrometers_between(@welds)

  var total: Millimeters = 0
  for index in 0..@welds.size {
    if @gap_before(index) is some(move) { total += move.length }
  }

  total
}

// The sum of the distances from each weld's stop to the next one's start.
spec fn micrometers_between(welds: [Weld]) -> Int {
  if welds.size < 2 { return 0 }
  last = welds.size - 1
  micrometers_between(welds[..last]) + distance(welds[last - 1].stop(), welds[last].start()).units
}

// An order depends only on its seams and their sequence, and not on how it came to have them.
pub proof fn same_seams_make_same_order(a: Order, b: Order) {
  require identical(a.corners, b.corners) and a.welds.size == b.welds.size
  require every i, weld in a.welds { identical(weld.seam, b.welds[i].seam) }

  claim identical(a, b)

  same_first_welds(a, b, a.welds.size)
}

proof fn same_first_welds(a: Order, b: Order, count: Size) {
  require identical(a.corners, b.corners) and count <= a.welds.size == b.welds.size
  require every i, weld in a.welds { identical(weld.seam, b.welds[i].seam) }

  claim every i in 0..count { identical(a.welds[i], b.welds[i]) }

  if count > 0 { same_first_welds(a, b, count - 1) }
}
