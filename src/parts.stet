// Putting an outlet, a fitting or an opening among a wall's others, and taking one out.

// A new one goes last, and one that's replaced keeps its place in the list.
pub fn with_one<T: Copy + Equal>(parts: Map<Text, T>, id: Str, part: T) -> Map<Text, T> {
  claim result.get(id) == part
  claim every other: Text { other == id or result.get(other) == parts.get(other) }

  var all = copy parts
  all[id] = part
  all
}

pub fn without<T: Copy + Equal>(parts: Map<Text, T>, id: Str) -> Map<Text, T> {
  claim not result.has(id)
  claim every other: Text { other == id or result.get(other) == parts.get(other) }

  var rest = copy parts
  rest.retain((other, _) => other != id)
  rest
}
