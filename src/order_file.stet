// The file that an order is saved in.
import file_changes { Snapshot }
import io
import ./name_list
import ./order { Order }

pub type OrderFile {
  path: Path,
  // The sequence and the bytes that were last opened or saved. They're frozen because they're
  // copied at every key.
  pub readonly saved: Frozen<List<Text>>,
  contents: Frozen<Snapshot>,
}

// `contents` is what was read from the file, or none if it was missing, and `order` came from that.
pub fn OrderFile.new(take path: Path, take contents: List<u8>?, order: Order) -> OrderFile {
  claim not result.differs_from(order) and result.contents.bytes == old contents

  OrderFile {
    path,
    saved: Frozen.of(names_in(order)),
    contents: Frozen.of(Snapshot { bytes: contents }),
  }
}

// Fails with `changed` if someone else has changed the file, unless it `replaces_changes`.
pub fn OrderFile.save(edit self, order: Order, replaces_changes: Bool = false) {
  // Each of these two writes replaces all of a file or none of it.
  claim never uses files except [io.stat, io.save, Snapshot.replace_if_unchanged]
  claim before io.save(path, text, durable) {
    path == old @path
      and text == name_list.text(order).bytes
      and durable
      and (replaces_changes or is_device returned true)
  }

  claim before Snapshot.replace_if_unchanged(expected, path, text) {
    path == old @path
      and text == name_list.text(order).bytes
      and (expected.bytes is none or expected.bytes == old @contents.bytes)
  }

  claim if succeeds {
    (io.save returned _ or Snapshot.replace_if_unchanged returned _)
      and @saved == Frozen.of(names_in(order))
      and @contents.bytes is some(bytes)
      and bytes == name_list.text(order).bytes
  }

  claim if fails { identical(self, old self) }

  text = name_list.text(order)
  if replaces_changes or is_device(@path) {
    io.save(@path, text)
  } else {
    @contents.replace_if_unchanged(@path, text) catch io.Error { reason: :changed, .. } {
      // A file that was deleted has nothing to lose. Any other change fails this too.
      Snapshot { bytes: none }.replace_if_unchanged(@path, text)
    }
  }

  @saved = Frozen.of(names_in(order))
  @contents = Frozen.of(Snapshot { bytes: text.into_bytes() })
}

// One such as /dev/null can be written, but has no contents to compare.
fn is_device(path: Path) -> Bool { io.stat(path)?.kind == :char_device }

pub fn why_not_saved(error: io.Error) -> Text {
  if error.reason is :changed { "{error.path}: the file has changed" } else { error.unquoted() }
}

pub fn OrderFile.differs_from(self, order: Order) -> Bool {
  claim result == (names_in(order) != @saved)

  // The screen asks this several times for each key, so it doesn't copy the names.
  if order.welds.size != @saved.size { return true }
  for row, weld in order.welds {
    if weld.seam.name != @saved[row] { return true }
  }

  false
}

fn names_in(order: Order) -> List<Text> { order.welds.map(weld => weld.seam.name) }
