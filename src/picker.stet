// The state of the interface, and what the programmer can do to it.
import ./corners { Corners, is_near_a_mark }
import ./geometry { Point }
import ./names { are_different_positions, have_different_names, name_key }
import ./order { Order, has_one_more, has_seam }
import ./seam { Seam }
import ./search { Index }
import ./weld { Weld }

pub type Picker {
  // These two are frozen because the state is copied at every key.
  pub readonly seams: Frozen<List<Frozen<Seam>>>,
  index: Frozen<Index>,
  pub readonly order: Order,
  // The number of welds that the next seam goes after.
  pub readonly insertion_point: Size = 0,
  pub readonly typed: Text = "",
  // The positions in `seams` of those that match and aren't in the order yet, the best first.
  pub readonly matches: List<Size> = [],
  // A row of `matches`.
  pub readonly selected: Size = 0,
}
  claim have_different_names(@seams)
  claim is_index_of(@index, @seams)
  claim @insertion_point <= @order.welds.size
  claim @selected < @matches.size or @selected == 0
  // A seam that's in the order is never on offer.
  claim every position in @matches { position < @seams.size and not @order.has(@seams[position]) }
  // If a seam's name is typed in full, no other seam is the best match.
  claim every seam in @seams {
    if name_key(seam.name) == name_key(@typed) and @matches.first() is some(best) {
      identical(@seams[best], seam)
    }
  }
  // The matches are never stale, and leave out nothing else that was ranked.
  claim @matches == offers(@seams, @index, @order, @typed)
  // Only the drawing's own seams are welded.
  claim every weld in @order.welds {
    any seam in @seams { identical(seam, weld.seam) }
  }
  claim @seams.count(seam => not @order.has(seam)) == @seams.size - @order.welds.size
  // The order's corners are those of the whole drawing.
  claim every place: Point {
    @order.corners.is_near(place) == is_near_a_mark(@seams, place)
  }
  // No crater lands near any mark of the drawing, unless the seam's other end is near one too.
  // Then, and only then, the seam is flagged.
  claim every weld in @order.welds {
    is_near_a_mark(@seams, weld.stop()) == weld.needs_run_off_tab
      and weld.needs_run_off_tab
        == (is_near_a_mark(@seams, weld.start()) and is_near_a_mark(@seams, weld.stop()))
  }
  // A one-way seam is never welded backwards, unless that's what keeps its crater off a mark.
  claim every weld in @order.welds {
    if weld.seam.is_one_way and weld.is_reversed {
      is_near_a_mark(@seams, weld.start()) and not is_near_a_mark(@seams, weld.stop())
    }
  }
  claim every method {
    identical(@seams, old @seams)
      and (identical(@order.welds, old @order.welds)
        or has_one_more(old @order.welds, @order.welds, old @insertion_point)
        or has_one_more(@order.welds, old @order.welds, @insertion_point))
  }

spec fn is_index_of(index: Index, seams: [Frozen<Seam>]) -> Bool {
  index.keys.size == seams.size and every i, seam in seams { index.keys[i] == name_key(seam.name) }
}

// The order starts with the seams at the positions in `opened`.
pub fn Picker.new(take seams: List<Seam>, opened: [Size] = []) -> Picker {
  proved require have_different_names(seams) and are_different_positions(opened, seams.size)

  claim result.seams.size == (old seams).size
  claim every i, seam in old seams { identical(result.seams[i], Frozen.of(seam)) }
  claim result.order.welds.size == opened.size and result.insertion_point == opened.size
  claim every i, position in opened {
    identical(result.order.welds[i].seam, result.seams[position])
  }

  index = Index(seams.map(seam => seam.name))
  var shared = List<Frozen<Seam>>()
  for seam in take seams { shared.push(Frozen.of(seam)) }

  order = Order(Corners(shared), opened.map(position => shared[position]))
  proof seams_left_count(shared, order.welds)
  matches = offers(shared, index, order, "")
  Picker {
    seams: Frozen.of(shared),
    index: Frozen.of(index),
    order,
    insertion_point: opened.size,
    matches,
  }
}

fn offers(seams: [Frozen<Seam>], index: Index, order: Order, typed: Str) -> List<Size> {
  claim every position in result { position < seams.size and not order.has(seams[position]) }
  claim result
    == if repeated_row(seams, index, order, typed) is not none {
      []
    } else {
      index.rank(typed).filter(position => position < seams.size and not order.has(seams[position]))
    }

  // Whoever types a name again didn't ask for the next best match.
  if repeated_row(seams, index, order, typed) is not none { return [] }

  ordered = Set.of(order.welds.map(weld => weld.seam.name[..]))
  prove every seam in seams { ordered.has(seam.name) == order.has(seam) }
  index.rank(typed).filter(position => not ordered.has(seams[position].name))
}

fn repeated_row(seams: [Frozen<Seam>], index: Index, order: Order, typed: Str) -> Size? {
  named = seams[try index.find(typed)]
  order.welds.find_where(weld => weld.seam.name == named.name)
}

// The row of the order whose seam's name is typed in full.
pub fn Picker.repeated_row(self) -> Size? {
  claim result == @order.welds.find_where(weld => name_key(weld.seam.name) == name_key(@typed))
  claim if result is not none { @matches.is_empty() }

  repeated_row(@seams, @index, @order, @typed)
}

pub fn Picker.search(edit self, take typed: Text) {
  claim identical(@order, old @order) and @typed == old typed and @selected == 0
  claim @insertion_point == old @insertion_point

  @matches = offers(@seams, @index, @order, typed)
  @typed = typed
  @selected = 0
}

pub fn Picker.select(edit self, row: Size) {
  require row < @matches.size or row == 0

  claim identical(self, Picker { ..old self, selected: row })

  @selected = row
}

pub fn Picker.move_to(edit self, insertion_point: Size) {
  require insertion_point <= @order.welds.size

  claim identical(self, Picker { ..old self, insertion_point })

  @insertion_point = insertion_point
}

pub fn Picker.match_at(self, row: Size) -> Frozen<Seam>? { @seams[try @matches.get(row)] }

// The weld that `insert_selected` would add.
pub fn Picker.preview(self) -> Weld? {
  claim (result is none) == @matches.is_empty()
  claim if result is some(weld) { identical(weld.seam, @seams[@matches[@selected]]) }

  @order.weld_at(@insertion_point, try @match_at(@selected))
}

pub fn Picker.insert_selected(edit self) {
  claim if (old self).preview() is some(weld) {
    has_one_more(old @order.welds, @order.welds, old @insertion_point)
      and identical(@order.welds[old @insertion_point], weld)
      and @insertion_point == old @insertion_point + 1
      and @typed == ""
      and @selected == 0
  } else {
    identical(self, old self)
  }

  seam = @match_at(@selected) else return
  _ = @order.insert(@insertion_point, seam)  // It's accepted, since it was on offer.
  proof one_fewer_left(@seams, old @order, @order, @insertion_point)
  @insertion_point += 1
  @matches = offers(@seams, @index, @order, "")
  @typed = ""
  @selected = 0
}

// Removes the seam just before the insertion point, if there's one.
pub fn Picker.remove_previous(edit self) {
  claim @insertion_point == max(old @insertion_point - 1, 0)
  claim if old @insertion_point == 0 {
    identical(@order.welds, old @order.welds)
  } else {
    has_one_more(@order.welds, old @order.welds, @insertion_point)
  }

  if @insertion_point > 0 {
    @insertion_point -= 1
    @order.remove(@insertion_point)
    proof one_fewer_left(@seams, @order, old @order, @insertion_point)
  }

  @matches = offers(@seams, @index, @order, @typed)
  @selected = 0
}

pub fn Picker.seams_left(self) -> Int {
  claim result == @seams.count(seam => not @order.has(seam))

  @seams.size - @order.welds.size
}

proof fn one_fewer_left(seams: [Frozen<Seam>], shorter: Order, longer: Order, extra: Int) {
  require have_different_names(seams)
  require has_one_more(shorter.welds, longer.welds, extra)
  require every weld in longer.welds {
    any seam in seams { identical(seam, weld.seam) }
  }

  claim seams.count(seam => not shorter.has(seam)) + shorter.welds.size
    == seams.count(seam => not longer.has(seam)) + longer.welds.size

  if seams.find_where(seam => seam.name == longer.welds[extra].seam.name) is some(at) {
    count_differs_at(seams, at, seam => not shorter.has(seam), seam => not longer.has(seam))
  }
}

proof fn seams_left_count(seams: [Frozen<Seam>], welds: [Weld]) {
  require have_different_names(seams)
  require every i in 0..welds.size {
    every j in 0..i { welds[i].seam.name != welds[j].seam.name }
  }

  require every weld in welds {
    any seam in seams { identical(seam, weld.seam) }
  }

  claim seams.count(seam => not has_seam(welds, seam)) == seams.size - welds.size

  if welds.last() is some(last)
      and seams.find_where(seam => seam.name == last.seam.name) is some(at) {
    earlier = welds[..welds.size - 1]
    seams_left_count(seams, earlier)
    count_differs_at(
      seams,
      at,
      seam => not has_seam(earlier, seam),
      seam => not has_seam(welds, seam),
    )
  }
}
