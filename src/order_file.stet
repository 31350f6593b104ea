// Opens and saves the file that an order is kept in. name_list.stet has its format.
import file_changes { Snapshot }
import io
import ./name_list
import ./names { are_different_positions }
import ./order { Order }
import ./seam { Seam }

pub type OrderFile {
  path: Path,
  // What was last opened or saved. They're frozen because they're copied at every key.
  // The names say whether an order is unsaved, and the bytes whether the file has changed.
  pub readonly last_names: Frozen<List<Text>>,
  last_bytes: Frozen<Snapshot>,
}

// Also returns the positions in `seams` of those that the file names. A missing file names none.
pub fn OrderFile.open(take path: Path, seams: [Seam]) -> (OrderFile, List<Size>) {
  claim if succeeds { are_different_positions(result.1, seams.size) }
  claim if succeeds {
    result.0.last_names == Frozen.of(result.1.map(at => seams[at].name))
  }

  // It remembers just the bytes that it read.
  claim if succeeds {
    if result.0.last_bytes.bytes is some(bytes) {
      any io.read_text(from, _) returned text { from == result.0.path and text.bytes == bytes }
    } else {
      io.read_text failed io.Error { reason: :missing, .. }
    }
  }

  text: Text? = io.read_text(path) catch io.Error { reason: :missing, .. } { none }
  positions: List<Size> = if text is some(names) { name_list.parse(names, seams) } else { [] }
  last_names = Frozen.of(positions.map(at => seams[at].name))
  last_bytes = Frozen.of(Snapshot { bytes: text.map(found => copy found.bytes) })
  (OrderFile { path, last_names, last_bytes }, positions)
}

// Fails with `changed` if someone else has changed the file, unless it `replaces_changes`.
pub fn OrderFile.save(edit self, order: Order, replaces_changes: Bool = false) {
  // Each of these two writes replaces all of a file or none of it.
  claim never uses files except [io.stat, io.save, Snapshot.replace_if_unchanged]
  claim before io.save(path, text, durable) {
    path == old @path
      and text == name_list.text(order).bytes
      and durable
      and (replaces_changes or is_device returned true)
  }

  claim before Snapshot.replace_if_unchanged(expected, path, text) {
    path == old @path
      and text == name_list.text(order).bytes
      and (expected.bytes is none or expected.bytes == old @last_bytes.bytes)
  }

  claim if succeeds {
    (io.save returned _ or Snapshot.replace_if_unchanged returned _)
      and @last_names == Frozen.of(order.names())
      and @last_bytes.bytes is some(bytes)
      and bytes == name_list.text(order).bytes
  }

  claim if fails { identical(self, old self) }

  text = name_list.text(order)
  if replaces_changes or is_device(@path) {
    io.save(@path, text)
  } else {
    @last_bytes.replace_if_unchanged(@path, text) catch io.Error { reason: :changed, .. } {
      // A file that was deleted has nothing to lose. Any other change fails this too.
      Snapshot { bytes: none }.replace_if_unchanged(@path, text)
    }
  }

  @last_names = Frozen.of(order.names())
  @last_bytes = Frozen.of(Snapshot { bytes: text.into_bytes() })
}

// One such as /dev/null can be written, but has no contents to compare.
fn is_device(path: Path) -> Bool { io.stat(path)?.kind == :char_device }

pub fn why_not_saved(error: io.Error) -> Text {
  if error.reason is :changed { "{error.path}: the file has changed" } else { error.unquoted() }
}

pub fn OrderFile.differs_from(self, order: Order) -> Bool {
  claim result == (order.names() != @last_names)

  // The screen asks this several times for each key, so it doesn't copy the names.
  if order.welds.size != @last_names.size { return true }
  for row, weld in order.welds {
    if weld.seam.name != @last_names[row] { return true }
  }

  false
}
