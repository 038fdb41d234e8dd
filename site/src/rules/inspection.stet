// Decides whether a layout that comes from outside is a lawful network. The laws are those that the
// tools keep as they build, and that the rest of the program takes for granted.
import ./city { Office }
import ./hex { Cell }
import ./layout { Layout, Site, Spot }
import ./network { Network }

pub fn inspect(built: Layout) -> Network? {
  claim if result is some(network) { identical(network.layout, built) }

  is_sound = has_first_offices(built)
    and built.sites.all(
      (cell, site) => is_well_joined(built, cell, site) and may_stand(built, cell, site)
    )
  if not is_sound { return none }

  surveyed = Network.survey(built) catch _ { return none }
  has_air = built.sites.all((cell, site) => {
    (site.piece != :tube or surveyed.feeds.has(Spot { cell }))
      and (site.under is none or surveyed.feeds.has(Spot { cell, level: :lower }))
  })

  if has_air { surveyed } else { none }
}

// No office ever closes.
fn has_first_offices(built: Layout) -> Bool {
  Office.all[..city.first_offices].all(office => built.piece(office.cell()) == :office)
}

// Each link is to a neighbor, which has just one link back.
fn is_well_joined(built: Layout, cell: Cell, site: Site) -> Bool {
  site.links_of_both_levels().all(link => {
    hex.neighbors(cell).has(link)
      and built.sites.get(link) is some(other)
      and other.links_of_both_levels().count(back => back == cell) == 1
  })
}

fn may_stand(built: Layout, cell: Cell, site: Site) -> Bool {
  if built.is_building(cell) and built.is_beside_building(cell) { return false }
  if site.under is some((before, after)) { return built.has_way_under(before, cell, after) }
  match site.piece {
    :tube => true
    :blower(_) => built.sites.count((_, other) => other.piece == site.piece) == 1
    :office => city.office_at(cell) is not none and site.links.size <= 1
    :transfer_box => site.links.size >= 2
  }
}
