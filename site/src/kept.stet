// What the browser keeps from one visit to the next, and the text that it's kept as.
import json { Json }
import ./rules/inspection
import ./rules/layout { Layout }
import ./rules/network { Network }

pub data Kept { network: Network, has_engineer: Bool }

// The rest of a network is surveyed afresh, so it can't disagree with the layout.
data Record { layout: Layout, has_engineer: Bool }
Record is Json { is_saved = true }

pub fn encode(network: Network, has_engineer: Bool) -> Text {
  json.encode(Record { layout: network.layout, has_engineer })
}

// Returns none if the text can't be read, or isn't a lawful network.
pub fn decode(text: Str) -> Kept? {
  claim never panics except ["deep recursion"]

  record = try json.try_decode<Record>(text)
  Kept { network: try inspection.inspect(record.layout), has_engineer: record.has_engineer }
}

// A lawful network comes back with all its pieces and links, in the order that they were in.
pub proof fn reads_back(network: Network, has_engineer: Bool) {
  claim if decode(encode(network, has_engineer)) returns decoded {
    match decoded {
      some(found) =>
        identical(found.network.layout, network.layout) and found.has_engineer == has_engineer
      none => inspection.inspect(network.layout) is none
    }
  }

  maps_go_by_entries()
  prove identical(
    json.try_decode<Record>(encode(network, has_engineer)),
    some(Record { layout: network.layout, has_engineer }),
  )
}
