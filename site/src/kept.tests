import ./rules/city

test "a network comes back with the same paths, in the same order" {
  first = city.first_network()
  found = decode(encode(first, false)) else panic("it wasn't read")
  expect found.network.layout == first.layout and found.network.paths == first.paths
  expect not found.has_engineer
}

test "text that's cut short anywhere isn't read" {
  text = encode(city.first_network(), true)
  for size in 0..text.size { expect decode(text.first_bytes(size)) is none }
}
