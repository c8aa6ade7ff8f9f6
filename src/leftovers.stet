// Explains the items of a list that pairing has left without a counterpart, by their keys.
import ./pairing { Identity, Label }
import ./value { Value }

// `counts` is by key, and has the first list's, the new one's and the second's.
pub type Census {
  counts: Map<Str, [Int; 3]> = Map(),
  old_by_key: Map<Str, read Value> = Map(),
  old_by_identity: Map<Identity, read Value> = Map(),
  is_longer: Bool = false,
}

// Why a new item has no counterpart.
pub type Surplus =
  | unknown     // No old list has its key.
  | extra_copy  // Its key is there more often than in either old list.
  | one_too_many(was: read Value)
  | crowded_out(was: read Value)  // The list isn't too long, but another item has this one's row.

pub fn Census.empty() -> Census { Census {} }

// Each has the first list's, the new one's and the second's.
pub fn census(lists: [[Value]; 3], labels: [[Label]; 3]) -> Census {
  var found = Census { is_longer: lists[1].size > max(lists[0].size, lists[2].size) }
  for answer, items in lists {
    for at, label in labels[answer] {
      edit counts = found.counts.get_or_insert(label.key, [0, 0, 0])
      counts[answer] += 1
      if answer == 1 { continue }
      found.old_by_identity[label.identity()] = items[at]

      // Copies are paired in order, so it's the last one that's left over.
      if counts[answer] > counts[2 - answer] { found.old_by_key[label.key] = items[at] }
    }
  }

  found
}

pub fn Census.is_in_all(self, key: Str) -> Bool {
  @counts.get(key) is some(counts) and counts.all(count => count > 0)
}

pub fn Census.explain(self, label: Label) -> Surplus {
  from self

  was = @old_by_identity.get(label.identity()) else @old_by_key.get(label.key) else return :unknown
  counts = @counts[label.key]
  if counts[1] > max(counts[0], counts[2]) and (@is_in_all(label.key) or not @is_longer) {
    return :extra_copy
  }

  if @is_longer { :one_too_many(was) } else { :crowded_out(was) }
}
