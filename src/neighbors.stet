// Picks a language's nearest neighbors.
import ./score { Distance }

pub type Count = Int where it >= 1, "has to be at least 1"

// Another language, by its position, that has a current distance to this one.
pub data Neighbor { position: Int, distance: Distance, shared: Size }

// Returns the `count` nearest in order, and any more that tie with the last. Dropping one of those
// would let the spelling of a name decide which language is a relative.
pub fn nearest(candidates: [Neighbor], count: Count) -> List<Neighbor> {
  claim every kept in result { candidates.has(kept) }
  claim result.size >= min(count, candidates.size)
  claim every at in 1..result.size { result[at - 1].distance <= result[at].distance }
  claim every at in count..result.size { result[at].distance == result[count - 1].distance }

  // Nobody is listed twice, in place of the next nearest.
  claim every kept in result { result.count_of(kept) == candidates.count_of(kept) }
  claim if candidates.all_distinct(candidate => candidate.position) {
    result.all_distinct(kept => kept.position)
  }

  // Nobody who's left out is as near as somebody who's listed.
  claim every candidate in candidates {
    result.has(candidate)
      or (result.size >= count and every kept in result { kept.distance < candidate.distance })
  }

  var sorted = candidates.sorted_by(candidate => candidate.distance.units)
  if sorted.size <= count { return sorted }
  var size = count
  while size < sorted.size and sorted[size].distance == sorted[count - 1].distance { size += 1 }
  sorted.truncate(size)
  sorted
}
