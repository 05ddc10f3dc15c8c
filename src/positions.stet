// Where each key comes in a list.

pub spec fn is_index_of<K: Key + Copy>(index: Map<K, List<Int>>, keys: [K]) -> Bool {
  (every i, key in keys { index.get(key) is some(found) and found.has(i) })
    and every key, found in index {
      found.size > 0
        and is_rising(found)
        and every i in found { 0 <= i < keys.size and keys[i] == key }
    }
}

pub spec fn is_rising(found: [Int]) -> Bool {
  every j in 0..found.size {
    every i in 0..j { found[i] < found[j] }
  }
}

pub fn index_of<K: Key + Copy>(keys: [K]) -> Map<K, List<Int>> {
  claim is_index_of(result, keys)

  var index = Map<K, List<Int>>()
  for i, key in keys {
    invariant is_index_of(index, keys[..i])

    index.get_or_insert(key, []).push(i)
  }

  index
}
