pub fn are_same_buffers(a: Recent, b: Recent) -> Bool { (a.items, a.end) == (b.items, b.end) }

test "it gives back the end of all that was added" (additions: List<List<u32>>) {
  var recent = Recent.new(each(0, 3, 8)), added = List<u32>()
  recent.end = each(0, u32.max_value() - 2)
  for indexes in additions {
    if indexes is [index] { recent.add(index) } else { recent.add_all(indexes) }
    added.extend(indexes)
    for count in 0..=min(added.size, recent.size()) {
      var batch = List.filled(count.ceil_div(2), u32(0))
      recent.read(u32(count), edit batch)
      expect batch == added.last_items(count)[..batch.size]
    }
  }
}
