// Every way to leave some items out of a list, from all of them to none.
pub fn sublists<T: Equal + Copy>(items: [T]) -> List<List<T>> {
  claim every chosen: List<T> { result.has(items.filter(item => chosen.has(item))) }

  last = items.last() else return [[]]
  without = sublists(items[..items.size - 1])
  without + without.map(others => others + [last])
}

expect sublists([1, 2]) == [[], [1], [2], [1, 2]]
