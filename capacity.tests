import random
import ./sketches { random_kind }

const reefer = Kind { ..ordinary, power: true }
const dangerous = Kind { ..ordinary, approval: true }
const both = Kind { ..ordinary, power: true, approval: true }

fn one_of_each(kinds: [Kind]) -> List<Space> { kinds.map(kind => Space { kind, room: 1 }) }

test "a place serves a box of its own length, if it has all that the box needs" {
  expect both.serves(each(ordinary, reefer, dangerous, both))
  expect not each(ordinary, dangerous).serves(reefer)
  expect not each(ordinary, reefer).serves(dangerous)
  expect not each(reefer, dangerous).serves(both)
  expect not both.serves(Kind { length: each(:feet20, :feet45) })
}

test "a reefer and dangerous goods can't share the one place that serves both" {
  spaces = one_of_each([both, ordinary, ordinary])
  expect first_without_place([reefer, ordinary, ordinary], spaces) is none
  expect first_without_place([reefer, ordinary, dangerous], spaces) == 2
}

test "an ordinary box isn't blamed for taking a place that it could leave to a later one" {
  expect first_without_place([ordinary, reefer], one_of_each([reefer, ordinary])) is none
  expect first_without_place([ordinary, reefer, reefer], one_of_each([reefer, ordinary, dangerous]))
    == 2
}

// The plain version tries every space for each box.
fn can_try_out(needs: [Kind], spaces: [Space]) -> Bool {
  need = needs.first() else return true
  for at, space in spaces {
    if space.room == 0 or not space.kind.serves(need) { continue }
    var left = copy spaces
    left[at].room -= 1
    if can_try_out(needs[1..], left) { return true }
  }

  false
}

test "counting agrees with trying every placement" (seed: u32, lengths: [Length; 2]) {
  var rng = random.new(seed)
  for _ in 0..20 {
    needs = List.filled_by(rng.below(7), _ => random_kind(edit rng, lengths, 2))
    spaces = List.filled_by(rng.below(9), _ => Space {
      kind: random_kind(edit rng, lengths, 2),
      room: u8(rng.below(4)),
    })

    placed = first_without_place(needs, spaces) else needs.size
    expect can_try_out(needs[..placed], spaces)
    expect placed == needs.size or not can_try_out(needs[..placed + 1], spaces)
  }
}

// The plain version tries every space for each box, and leaving the box out.
fn fewest_left_out(needs: [Kind], spaces: [Space]) -> Int {
  need = needs.first() else return 0
  var fewest = 1 + fewest_left_out(needs[1..], spaces)
  for at, space in spaces {
    if space.room == 0 or not space.kind.serves(need) { continue }
    var left = copy spaces
    left[at].room -= 1
    fewest = min(fewest, fewest_left_out(needs[1..], left))
  }

  fewest
}

test "the shortfall is the fewest boxes that can be left out" (seed: u32, lengths: [Length; 2]) {
  var rng = random.new(seed)
  for _ in 0..20 {
    needs = List.filled_by(rng.below(7), _ => random_kind(edit rng, lengths, 2))
    spaces = List.filled_by(rng.below(6), _ => Space {
      kind: random_kind(edit rng, lengths, 2),
      room: u8(rng.below(3)),
    })

    expect shortfall(tally_room(spaces), tally_boxes(needs)) == fewest_left_out(needs, spaces)
  }
}
