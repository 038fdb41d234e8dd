import ./rules/city
import ./rules/hex
import ./rules/inspection { Fault }
import ./rules/sample

// The first network, and a blower with no tubes in the cell that has this number.
fn with_blower_in(cell: Int) -> Text {
  blower = json.fill(`[?,{"piece":{"blower":"lime"},"links":[]}]`, cell)
  encode(city.first_network(), false).replace(`"sites":[`, `"sites":[` + blower + ",")
}

// Each has the engineer switched off, if it gets that far.
pub fn spoiled_texts() -> List<Text> {
  unlawful =
    Fault.all.map(fault => json.encode(Record { layout: fault.layout(), has_engineer: false }))
  cut_short = encode(city.first_network(), false).first_bytes(2000)
  unlawful
    + with_lower_tube_stopped()
    + [cut_short, with_blower_in(1008), with_blower_in(-1), "", "null"]
}

test "a blower can be in the map's last cell, but not past it, nor in a cell that's taken" {
  expect decode(with_blower_in(1007)) is not none
  for cell in [1008, -1, Int(city.first_blowers[0])] { expect decode(with_blower_in(cell)) is none }
}

test "a network comes back with the same paths, in the same order" {
  first = city.first_network()
  found = decode(encode(first, false)) else panic("it wasn't read")
  expect found.network.layout == first.layout and found.network.paths == first.paths
  expect not found.has_engineer
}

// The first network, with a tube from a blower at (12, 8) that passes under Jade's at (8, 8).
fn with_crossing() -> Network {
  var built = copy city.first_network().layout
  built.put(hex.at(12, 8), :blower(:lime))
  built.join(sample.along_row(8, 12, 7))
  Network(built)
}

test "a crossing comes back with the same tube on top" {
  found = decode(encode(with_crossing(), false)) else panic("it wasn't read")
  expect found.network.layout == with_crossing().layout
  expect found.network.livery(hex.at(8, 8)) == :jade
}

// In each of these, the lower tube goes no farther than the crossing.
fn with_lower_tube_stopped() -> List<Text> {
  (beyond, under) = (`,[295,{"piece":"tube","links":[296]}]`, `"under":[297,295]`)
  text = encode(with_crossing(), false).replace(beyond, "")
  [under, `"under":[297]`, `"under":[297,297]`, `"under":[297,296]`].map(
    spoiled => text.replace(under, spoiled)
  )
}

expect with_lower_tube_stopped().all(text => decode(text) is none)

test "text that's cut short anywhere isn't read" {
  text = encode(city.first_network(), true)
  for size in 0..text.size { expect decode(text.first_bytes(size)) is none }
}

test "a link that leads to nothing, or has none back, isn't read" {
  text = encode(city.first_network(), true)
  northgate = `[75,{"piece":"office","links":[111]}]`
  for spoiled in [`[75,{"piece":"office","links":[74]}]`, `[75,{"piece":"office","links":[]}]`] {
    expect decode(text.replace(northgate, spoiled)) is none
  }
}

// What a first visit kept, with the engineer off, before tubes could cross.
pub const before_crossings: [u8] = embed "kept_before_crossings.json"

test "the first network is as it was before tubes could cross, and is read as it was kept then" {
  found = decode(before_crossings.utf8_lossy()) else panic("it wasn't read")
  first = city.first_network()
  expect found.network.layout == first.layout and found.network.paths == first.paths
}
