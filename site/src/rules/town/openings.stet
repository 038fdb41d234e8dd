// Which office opens next. What an office needs of its square is in squares.stet.
part of town

pub const ticks_between_openings = 30 * ticks.per_second

// An office can't open while something else stands on its site, so the next one goes first. No
// office ever closes, so it also needs room in the layout that Undo would go back to.
fn Town.open_office(edit self) -> Office? {
  claim identical(@post, old @post)
  claim @can_undo() == (old self).can_undo() and @offer_only_gains_offices_since(old self)
  claim only_opens_offices((old self).planned().layout, @planned().layout)

  var layout = @planned().layout
  office = try Office.all.first_where(office => {
    has_room(layout, office) and (@offer.map(offer => has_room(offer.layout, office)) else true)
  })

  put_office(edit layout, office)
  if edit @offer is some(offer) { put_office(edit offer.layout, office) }
  @plan = Network(layout)
  office
}

// The layout that Undo would go back to has only changed where an office has really opened.
spec fn Town.offer_only_gains_offices_since(self, before: Town) -> Bool {
  if @offer is some(offer) {
    before.offer is some(was)
      and offer.ordered_at == was.ordered_at
      and only_opens_offices(was.layout, offer.layout)
      and every cell: Cell {
        offer.layout.piece(cell) == was.layout.piece(cell)
          or @planned().layout.piece(cell) == :office
      }
  }
}
