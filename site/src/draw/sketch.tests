import shading { srgb }
import ../rules/layout { Livery }
import ../rules/sample { city_after, crossing, crossing_orders, merging_orders }
import ../rules/works { Order }

// The lower tube of the crossing runs along the row.
type Way = along_row | across_row

// What's marked in the crossing's cell while these orders wait: each dash's way, whether it's drawn
// as going under, and its color.
fn marks(built: [Order], waiting: [Order]) -> List<(Way, Bool, Rgb)> {
  var sketch = Sketch()
  sketch.add_change(city_after(built), city_after(built + waiting))
  sketch.dashes.filter(dash => dash.bend.center == hex.center(crossing)).map(dash => {
    way: Way = if abs(dash.bend.heading.y) < 0.01 { :along_row } else { :across_row }
    (way, dash.overpass.is_there(), dash.color)
  })
}

fn fresh(livery: Livery) -> Rgb { srgb(livery.paint).mix(white, 0.1) }

const dig_upper = Order.dig(crossing)
const dig_lower = Order.dig(hex.at(5, 8))

expect marks(crossing_orders, []) == []
expect marks(crossing_orders[..2], crossing_orders[2..]) == [(:along_row, true, fresh(:lime))]
expect marks(crossing_orders, [dig_upper]) == [(:across_row, false, alarm)]
expect marks(crossing_orders, [dig_lower]) == [(:along_row, true, alarm)]

expect marks(crossing_orders, [dig_upper, dig_lower])
  == [(:across_row, false, alarm), (:along_row, true, alarm)]

// A merge repaints the lower tube alone.
expect marks(crossing_orders, merging_orders) == [(:along_row, true, fresh(:jade))]

// The lower tube isn't marked for coming up, even if it's then built on or passed under.
expect marks(crossing_orders, [dig_upper, :lay(crossing, hex.at(7, 10))])
  == [(:across_row, false, alarm)]

expect marks(crossing_orders + [Order.lay(hex.at(7, 6), hex.at(7, 7))], [
  dig_upper,
  :lay(hex.at(7, 7), hex.at(8, 9)),
]) == [(:across_row, false, alarm), (:across_row, true, fresh(:jade))]

// Both tubes are Jade's here, and the lower one gets its air by way of the upper.
expect marks(crossing_orders + merging_orders, [dig_lower]) == [(:along_row, true, alarm)]
expect marks(crossing_orders + merging_orders, [dig_upper]).size == 2
