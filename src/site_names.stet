// Shortens sites' names by dropping folders from their fronts.

// Each name keeps only the folders that it needs to be told from the rest and from `unshown`, which
// is usually none.
pub fn shorten(names: [List<u8>], unshown: [[u8]]) -> List<List<u8>> {
  claim result.size == names.size and every k, name in names { name.ends_with(result[k]) }

  // Two sites are never given the same name.
  tested claim every j in 0..names.size {
    every k in 0..j { result[j] != result[k] or names[j] == names[k] }
  }

  parts = names.map(name => parts_from_end(name))
  shared = most_shared(parts, unshown)
  List.filled_by(names.size, k => {
    kept = parts[k].first_items(shared[k] + 1)
    copy names[k].last_items(kept.sum(part => part.size))
  })
}

// `a/b\c` has the parts `c`, `b\` and `a/`. A name that ends with a folder is all one part.
fn parts_from_end(name: [u8]) -> List<[u8]> {
  if name.last() is some(last) and ends_folder(last) { return [name] }

  var parts = List<[u8]>(), end = name.size
  for at in reverse 0..name.size {
    if ends_folder(name[at]) {
      parts.push(name[at + 1..end])
      end = at + 1
    }
  }

  parts.push(name[..end])
  parts
}

fn ends_folder(byte: u8) -> Bool { byte is '/' | '\\' }

// For each name, returns the most parts at its end that it has in common with any other. In sorted
// order that other is a neighbor, so there's no need to try every pair.
fn most_shared(parts: [List<[u8]>], unshown: [[u8]]) -> List<Size> {
  order = List.filled_by(parts.size, k => k).sorted_by(k => parts[k][..])
  var shared = List<Size>.filled(parts.size, 0)
  for at in 1..order.size {
    (before, after) = (order[at - 1], order[at])
    count = count_in_common(parts[before], parts[after])
    shared[before] = max(shared[before], count)
    shared[after] = count
  }

  // There may be millions of these, so they aren't sorted. Each just meets its two neighbors.
  for name in unshown {
    own = parts_from_end(name)
    at = order.partition_point(k => parts[k] < own)
    for k in order[max(at - 1, 0)..min(at + 1, order.size)] {
      shared[k] = max(shared[k], count_in_common(parts[k], own))
    }
  }

  shared
}

fn count_in_common(a: [[u8]], b: [[u8]]) -> Size {
  var count: Size = 0
  while count < min(a.size, b.size) and a[count] == b[count] { count += 1 }
  count
}
