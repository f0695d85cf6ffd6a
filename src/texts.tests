// Returns every text that's made of at most `most` of the parts.
pub fn all_texts(parts: [Str], most: Int) -> List<Text> {
  if most == 0 { return [""] }
  [Text("")] + all_texts(parts, most - 1).flat_map(rest => parts.map(first => "{first}{rest}"))
}
