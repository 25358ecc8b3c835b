// How the canal's remaining room is shared out among the districts.
import ./land { District, Plot }
import ./water { Volume }

pub type ByDistrict = List<Volume> where it.size == land.district_count

pub fn zeros() -> ByDistrict { List.filled(land.district_count, 0) }

// A volume of water for each district's homes, and another for its fields.
pub data Portions { homes: ByDistrict = zeros(), fields: ByDistrict = zeros() }

// Who may use the canal's `room` between now and the next low tide. `ways` has the ditches and
// pumps that the threatened homes' water goes through. `cut_off` has the reaches that such homes
// drain to, if those have no way to the canal.
pub type Plan {
  pub readonly room: Volume,
  pub readonly needs: Portions,
  pub readonly shares: Portions,
  pub readonly ways: Set<Plot>,
  pub readonly cut_off: Set<Plot>,
  pub readonly favored: District?,
}
  // Nobody is given more than they need.
  claim every d: District {
    @shares.homes[d] <= @needs.homes[d] and @shares.fields[d] <= @needs.fields[d]
  }
  // No more is given out than there is, and none is held back while anyone needs it.
  claim @shares.homes.sum() + @shares.fields.sum()
    == min(@room, @needs.homes.sum() + @needs.fields.sum())
  // No field gets anything unless the homes of every district have all that they need.
  claim if @shares.fields.sum() > 0 { @shares.homes == @needs.homes }
  // A favored district's homes have first call on the room, and its fields on what no home needs.
  claim if @favored is some(d) {
    @shares.homes[d] == min(@room, @needs.homes[d])
      and @shares.fields[d] == min(max(@room - @needs.homes.sum(), 0), @needs.fields[d])
  }

// A favored district comes first among the homes, and first among the fields. Its fields still
// come after every district's homes.
pub fn Plan.new(
  room: Volume,
  needs: Portions,
  ways: Set<Plot> = Set(),
  cut_off: Set<Plot> = Set(),
  favored: District? = none,
) -> Plan {
  claim result.room == room and result.needs == needs and identical(result.ways, ways)
  claim if room >= needs.homes.sum() + needs.fields.sum() { result.shares == needs }
  claim result.favored == favored and identical(result.cut_off, cut_off)
  claim is_in_proportion(result.shares.homes, needs.homes, favored)
  claim is_in_proportion(result.shares.fields, needs.fields, favored)

  // With none favored, all five divide the room: their homes first, and then their fields.
  claim if favored is none {
    result.shares.homes == divide(room, needs.homes)
      and result.shares.fields == divide(max(room - needs.homes.sum(), 0), needs.fields)
  }

  homes = serve(room, needs.homes, favored)
  fields = serve(room - homes.sum(), needs.fields, favored)
  Plan { room, needs, shares: Portions { homes, fields }, ways, cut_off, favored }
}

// The room that no home needs.
pub fn Plan.spare_room(self) -> Volume { max(@room - @needs.homes.sum(), 0) }

// While a district's homes are short of room, its pumps that serve only fields have to wait. What
// they lifted would end up in the homes' share, even if it went by way of another ditch.
pub fn Plan.holds_back(self, pump: Plot) -> Bool {
  district = land.district(pump)
  @shares.homes[district] < @needs.homes[district] and not @ways.has(pump)
}

// The districts that aren't favored have the same fraction of their needs, to within a unit.
spec fn is_in_proportion(shares: ByDistrict, needs: ByDistrict, favored: District?) -> Bool {
  given = shares.sum() - if favored is some(first) { shares[first] } else { 0 }
  needed = needs.sum() - if favored is some(first) { needs[first] } else { 0 }
  every d: District {
    favored == d or needed == 0 or (shares[d] * needed - given * needs[d]).abs() < needed
  }
}

// The favored district takes what it needs, and the others divide what's left.
fn serve(room: Volume, needs: ByDistrict, favored: District?) -> ByDistrict {
  claim is_in_proportion(result, needs, favored)

  first = favored else return divide(room, needs)
  taken = min(room, needs[first])
  var others = copy needs
  others[first] = 0
  var shares = divide(room - taken, others)
  shares[first] = taken
  shares
}

// Gives everyone what they need if there's enough, and otherwise the same fraction of it.
fn divide(room: Volume, needs: [Volume]) -> List<Volume> {
  claim result.size == needs.size and result.sum() == min(room, needs.sum())
  claim every k in 0..needs.size { result[k] <= needs[k] }
  claim if room >= needs.sum() { result == needs }

  // When there isn't enough, each share is less than one unit from its exact fraction.
  claim if room < needs.sum() {
    every k in 0..needs.size {
      (result[k] * needs.sum() - room * needs[k]).abs() < needs.sum()
    }
  }

  total = needs.sum()
  if room >= total { return needs }

  // What's lost in rounding one share down is carried to the next, so that none goes unused.
  var shares = List<Volume>(), carry = 0
  for at, need in needs {
    invariant 0 <= carry < total and shares.sum() * total + carry == room * needs[..at].sum()

    due = room * need + carry
    shares.push(due / total)
    carry = due % total
  }

  shares
}
