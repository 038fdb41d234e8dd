// Waiting capsules fan out around their building, and slide as others come and go.
import math { tau }
import shading { Vec2, direction, mix }
import ../rules/hex { Cell }
import ../rules/post { Post }

const spacing: F32 = 0.27
const row_depth: F32 = 0.53

// The fan leaves a gap at the bottom, for an office's name.
const widest_angle: F32 = 4.1

// A capsule slides into its building this many ticks before it leaves.
const ticks_to_load = 14

data Slot { building: Cell, angle: F32, radius: F32 }

pub type Racks { slots: Map<Int, Slot> = Map() }

pub fn Racks.new() -> Racks { Racks {} }

// Where a capsule that isn't moving lies, and which way it points.
pub fn Racks.pose(self, number: Int) -> (Vec2, Vec2) {
  slot = @slots[number]
  (hex.center(slot.building) + direction(slot.angle) * slot.radius, direction(slot.angle))
}

pub fn Racks.arrange(edit self, post: Post, seconds: F32) {
  before = replace(edit @slots, Map())
  easing = min(seconds * 12, 1)
  for building, guests in guests_by_building(post) {
    inner_radius: F32 = if post.network.owner(building) == building { 1.2 } else { 0.86 }
    for turn, guest in guests.sorted_by(guest => guest.since) {
      (angle, radius) = fan_out(turn, guests.size, inner_radius)
      was = if before.get(guest.number) is some(slot) and slot.building == building {
        slot
      } else {
        Slot { building, angle, radius: 0.3 }
      }

      @slots[guest.number] = Slot {
        building,
        angle: mix(was.angle, angle, easing),
        radius: mix(was.radius, if guest.is_loading { 0 } else { radius }, easing),
      }
    }
  }
}

data Guest { number: Int, since: Int, is_loading: Bool = false }

// Those that have a seat, but haven't left yet, come first.
fn guests_by_building(post: Post) -> Map<Cell, List<Guest>> {
  var guests = Map<Cell, List<Guest>>()
  for number, capsule in post.capsules {
    match capsule.place {
      :waiting(cell, since) => guests.get_or_insert(cell, []).push(Guest { number, since })
      :riding(blower, seat) => {
        volley = post.air.volleys[blower]
        ticks_left = volley.departure(seat) - post.air.now
        guest = Guest { number, since: seat - volley.size, is_loading: ticks_left < ticks_to_load }
        if ticks_left > 0 { guests.get_or_insert(volley.leg.start(), []).push(guest) }
      }
    }
  }

  guests
}

// The angle and the radius for one of `count` capsules. Each row is filled before the next begins.
fn fan_out(turn: Int, count: Int, radius: F32) -> (F32, F32) {
  room = (widest_angle * radius / spacing).to_int_clamped(1, 999)
  if turn >= room {
    return fan_out(turn - room, count - room, radius + row_depth)
  }

  from_middle = F32(turn) - F32(min(count, room) - 1) / 2
  (from_middle * spacing / radius - tau / 4, radius)
}
