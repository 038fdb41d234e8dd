// The letters that people write, and how many of them an office takes.
part of town

const ticks_between_rush_letters = ticks.per_second * 2 / 3

// An office takes no more letters while this many of its own are undelivered. It stops sooner for
// those that have no route, so that they leave room for mail that can move. The claims have their
// own 40 and 20, so that a slip here fails the proof.
pub const capsules_per_office = 40
const capsules_without_route = 20

fn Town.write_letters(edit self) {
  claim @post.has_only_taken_letters_since(old @post) and identical(@plan, old @plan)
  claim identical(@offer, old @offer)

  // The mail grows with the city, but more slowly, so that eight blowers can cope with it.
  letters_a_minute = 108 + @offices.size * 6
  if @rng.below(60 * ticks.per_second) < letters_a_minute { @write(@any_office(), @any_office()) }
  if day.rush(@now()) is some(rush) and @rng.below(ticks_between_rush_letters) == 0 {
    (busy, other) = (rush.office.cell(), @any_office())
    if rush.is_outgoing { @write(busy, other) } else { @write(other, busy) }
  }
}

fn Town.any_office(edit self) -> Cell { @offices[@rng.below(@offices.size)].cell() }

// Nobody writes to an office that has no tube, though letters pile up there in the hope of one.
fn Town.write(edit self, from: Cell, to: Cell) {
  if not @post.network.layout.lacks_tube(to) { _ = @send(from, to) }
}

// Returns the capsule's number, or none if the office won't take the letter.
pub fn Town.send(edit self, from: Cell, to: Cell) -> Int? {
  spec layout = (old @post).network.layout
  spec has_route = (old @routes).next_leg(from, to) is not none
  claim (result is not none)
    == (from != to
      and layout.piece(from) == :office
      and layout.piece(to) == :office
      and (old @post).capsules.count((_, capsule) => capsule.letter.from == from)
        < if has_route { 40 } else { 20 })
  claim if result is some(number) {
    @post.capsules.get(number)?.letter == Letter { from, to, posted_at: @now() }
  }

  claim if result is some(number) { @routeless.has(number) == not has_route }
  claim @post.posted == (old @post).posted + Int(result is not none)
  claim @post.has_only_taken_letters_since(old @post) and identical(@plan, old @plan)
  claim identical(@offer, old @offer)

  undelivered = @post.capsules.count((_, capsule) => capsule.letter.from == from)
  are_open = [from, to].all(cell => @post.network.layout.piece(cell) == :office)
  limit = if @has_route(from, to) { capsules_per_office } else { capsules_without_route }
  if from == to or not are_open or undelivered >= limit { return none }
  proof are_among_undelivered(@routeless, from, @post)
  number = @post.send(from, to)
  prove every office: Cell {
    places_taken(@routeless, office, @post) == places_taken(@routeless, office, old @post)
  }

  @routeless = proof_only(if has_route { @routeless } else { @routeless + [number] })
  number
}

// Whether the tubes that stand lead from a building to an office.
pub fn Town.has_route(self, from: Cell, to: Cell) -> Bool { @routes.next_leg(from, to) is not none }

// Sends a letter to each other office that has a tube, and returns how many were taken.
pub fn Town.send_mailbag(edit self, from: Cell) -> Int {
  claim @post.has_only_taken_letters_since(old @post) and identical(@plan, old @plan)
  claim identical(@offer, old @offer)

  before = @post.posted
  for office in copy @offices { @write(from, office.cell()) }
  @post.posted - before
}

// How many of these letters are from this office, and still undelivered.
spec fn places_taken(numbers: [Int], office: Cell, ledger: Post) -> Int {
  numbers.count(number => ledger.capsules.get(number)?.letter.from == office)
}

proof fn are_among_undelivered(numbers: [Int], office: Cell, ledger: Post) {
  require numbers.all_distinct(number => number)
  claim places_taken(numbers, office, ledger)
    <= ledger.capsules.count((_, capsule) => capsule.letter.from == office)

  pigeonhole(
    numbers.filter(number => ledger.capsules.get(number)?.letter.from == office),
    number => number,
    ledger.capsules.entry_list()
      .filter(entry => entry.value.letter.from == office)
      .map(entry => entry.key),
  )
}
