// What a drawing's lines say, for the claims on the code that reads them. None of this is built.
import ./geometry { Vector }

pub spec data Sketch { name: List<u8>, points: List<Vector>, marks: List<Vector>, is_one_way: Bool }

pub spec fn sketch_of(name: [u8], points: [Vector], marks: [Vector], is_one_way: Bool) -> Sketch {
  Sketch { name, points, marks, is_one_way }
}

// Each `seam` line begins a sketch, and each point goes at the end of the latest one. A `oneway`
// line marks the latest one, and changes nothing else.
pub spec fn sketches_in(lines: [Str]) -> [Sketch] {
  line = lines.last() else return []
  earlier = sketches_in(lines[..lines.size - 1])
  words = line.bytes.word_list()
  if words.is_empty() or words[0][..].starts_with("#") { return earlier }
  if words[0] == "seam".bytes {
    return earlier + [sketch_of(words[1..].join(" ".bytes), [], [], is_one_way: false)]
  }

  latest = earlier.last() else return earlier
  if words.size == 1 and words[0] == "oneway".bytes {
    return earlier[..earlier.size - 1] + [Sketch { ..latest, is_one_way: true }]
  }

  earlier[..earlier.size - 1] + [with_point(latest, words)]
}

pub spec fn with_point(sketch: Sketch, words: [List<u8>]) -> Sketch {
  is_corner = words.size > 0 and words[words.size - 1] == "corner".bytes
  place = place_in(if is_corner { words[..words.size - 1] } else { words })
  Sketch {
    ..sketch,
    points: sketch.points + [place],
    marks: if is_corner { sketch.marks + [place] } else { sketch.marks },
  }
}

// A missing Z is 0.
pub spec fn place_in(words: [List<u8>]) -> Vector {
  Vector { x: number(words, 0), y: number(words, 1), z: number(words, 2) }
}

spec fn number(words: [List<u8>], at: Int) -> F64 {
  word = words.get(at) else return 0.0
  if word.size > 1 << 48 { return 0.0 }
  word.to_float() else 0.0
}
