// The state of the interface, and what the programmer can do to it.
import ./order { Order }
import ./seam { Seam }
import ./search { Index }
import ./weld { Weld }

pub type Picker {
  // These two are frozen because the state is copied at every key.
  pub readonly seams: Frozen<List<Frozen<Seam>>>,
  index: Frozen<Index>,
  pub readonly order: Order = Order(),
  pub readonly typed: Text = "",
  // The positions in `seams` of those that match and aren't in the order yet, the best first.
  pub readonly matches: List<Size> = [],
  // A row of `matches`.
  pub selected: Size = 0,
}

// The seams' names have to differ, as a drawing's do.
pub fn Picker.new(take seams: List<Seam>) -> Picker {
  index = Index(seams.map(seam => seam.name))
  var shared = List<Frozen<Seam>>()
  for seam in take seams { shared.push(Frozen.of(seam)) }

  var picker = Picker { seams: Frozen.of(shared), index: Frozen.of(index) }
  picker.search("")
  picker
}

pub fn Picker.search(edit self, take typed: Text) {
  ordered = Set.of(@order.welds.map(weld => weld.seam.name[..]))
  @matches = @index.rank(typed).filter(position => not ordered.has(@seams[position].name))
  @typed = typed
  @selected = 0
}

pub fn Picker.match_at(self, row: Size) -> Frozen<Seam>? { @seams[try @matches.get(row)] }

// The weld that `append_selected` would add.
pub fn Picker.preview(self) -> Weld? { @order.next_weld(try @match_at(@selected)) }

pub fn Picker.append_selected(edit self) {
  seam = @match_at(@selected) else return
  if not @order.append(seam) { panic("a seam that's in the order was offered") }
  @search("")
}

pub fn Picker.remove_last(edit self) {
  _ = @order.remove_last()
  @search(@typed)
}

pub fn Picker.seams_left(self) -> Int { @seams.size - @order.welds.size }
