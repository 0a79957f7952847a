test "ids are remembered as the set changes to bits" (ids: List<u8>) {
  var seen = Seen.new(each(256, 3 * nodes_per_id)), plain = Set<u8>()
  for id in ids + ids { expect seen.add(id) == plain.add(id) }
}
