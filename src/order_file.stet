// The file that an order is saved in.
import io
import ./name_list
import ./order { Order }

pub type OrderFile {
  path: Path,
  // The sequence that was last opened or saved. It's frozen because it's copied at every key.
  pub readonly saved: Frozen<List<Text>>,
}

// `order` is what was read from the file.
pub fn OrderFile.new(take path: Path, order: Order) -> OrderFile {
  claim not result.differs_from(order)

  OrderFile { path, saved: Frozen.of(names_in(order)) }
}

pub fn OrderFile.save(edit self, order: Order) {
  // This is the one call that replaces all of a file or none of it.
  claim never uses files except [io.save]
  claim before io.save(path, contents, durable) {
    path == old @path and contents == name_list.text(order).bytes and durable
  }

  claim if succeeds { io.save returned _ and @saved == Frozen.of(names_in(order)) }
  claim if fails { identical(self, old self) }

  io.save(@path, name_list.text(order))
  @saved = Frozen.of(names_in(order))
}

pub fn OrderFile.differs_from(self, order: Order) -> Bool {
  claim result == (names_in(order) != @saved)

  // The screen asks this several times for each key, so it doesn't copy the names.
  if order.welds.size != @saved.size { return true }
  for row, weld in order.welds {
    if weld.seam.name != @saved[row] { return true }
  }

  false
}

fn names_in(order: Order) -> List<Text> { order.welds.map(weld => weld.seam.name) }
