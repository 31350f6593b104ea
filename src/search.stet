// Ranks seams' names against what has been typed.
import unicode
import extra/fuzzy

pub type Index { names: List<Text>, position_by_key: Map<Text, Size> }

pub fn Index.new(take names: List<Text>) -> Index {
  var position_by_key = Map<Text, Size>()
  for position, name in names { position_by_key[unicode.name_key(name)] = position }
  Index { names, position_by_key }
}

// Returns the positions of the names that match, the best first.
pub fn Index.rank(self, typed: Str) -> List<Size> {
  var ranked = query(typed).best_match_indexes(@names, @names.size)

  // A query's words match in any order, so "rib 2 1" could otherwise lose to "rib 1 2".
  if @position_by_key.get(unicode.name_key(typed)) is some(exact)
      and ranked.find(exact) is some(place) {
    ranked.insert(0, ranked.remove(place))
  }

  ranked
}

// Returns the byte offsets of the characters in `name` that matched.
pub fn matched_offsets(name: Str, typed: Str) -> List<Size> { query(typed).match_offsets(name) }

// A capital would make the query match by case, which never tells two seams apart.
fn query(typed: Str) -> fuzzy.Query { fuzzy.query(unicode.lower(typed)) }
