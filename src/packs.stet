// The desks that can be swapped, laid out for vector code. Those of a block that have the same
// standing make up a *group*, and a group is stored in packs of 16.
import ./costs { Costs, Seat, Standing }
import ./tiles { Tile, lanes }

// The first `count` lanes each have a desk.
pub data Pack {
  count: i32 = 0,
  desks: [u32; lanes] = [0; lanes],
  hubs: [u32; lanes] = [0; lanes],  // Within the block.
  spurs: Tile = [0; lanes],
  trips: Tile = [0; lanes],
  best_hopes: Tile = [0; lanes],  // hopes.stet fills these in.
}

// Returns what the seat's occupant would gain at each desk, given their tile for the block.
pub inline fn Pack.gains(self, seat: Seat, tile: Tile) -> Tile {
  var gains: Tile = [0; lanes]
  for k in 0..lanes { gains[k] = seat.gain(tile[@hubs[k] % lanes], @spurs[k]) }
  gains
}

pub type Packs {
  groups: List<List<Pack>>,
  positions: List<u32>,  // By desk: where it is in its group.
}

pub fn Packs.new(costs: Costs) -> Packs {
  var packs = Packs {
    groups: List.filled(2 * costs.office.distances.block_count, List<Pack>()),
    positions: List.filled(costs.seats.size, 0),
  }

  for desk, seat in costs.seats {
    if seat.standing is not :fixed { packs.add(desk, seat) }
  }

  packs
}

pub inline fn group_number(standing: Standing, block: Size) -> Size { 2 * block + Int(standing) }

pub inline fn Packs.group(self, standing: Standing, block: Size) -> [Pack] {
  @groups[group_number(standing, block)]
}

pub fn Packs.add(edit self, desk: Size, seat: Seat) {
  edit group = @groups[group_number(seat.standing, seat.hub / lanes)]
  if (group.last()?.count else lanes) == lanes { group.push(Pack {}) }
  last = group.size - 1
  edit pack = group[last]
  k = pack.count
  (pack.desks[k], pack.hubs[k]) = (u32(desk), seat.hub % lanes)
  (pack.spurs[k], pack.trips[k], pack.best_hopes[k]) = (seat.spur, seat.trips, 0)
  pack.count += 1
  @positions[desk] = u32(last * lanes + k)
}

// `seat` is the one that the desk was added with. The last desk of the group takes its place.
pub fn Packs.remove(edit self, desk: Size, seat: Seat) {
  edit group = @groups[group_number(seat.standing, seat.hub / lanes)]
  group[group.size - 1].count -= 1
  last = copy group[group.size - 1]
  (from, to) = (last.count, @positions[desk] % lanes)
  edit pack = group[@positions[desk] / lanes]
  (pack.desks[to], pack.hubs[to]) = (last.desks[from], last.hubs[from])
  (pack.spurs[to], pack.trips[to]) = (last.spurs[from], last.trips[from])
  pack.best_hopes[to] = last.best_hopes[from]
  @positions[last.desks[from]] = @positions[desk]
  if last.count == 0 { _ = group.pop() }
}

pub inline fn Packs.set_best_hope(edit self, desk: Size, seat: Seat, hope: i32) {
  edit group = @groups[group_number(seat.standing, seat.hub / lanes)]
  group[@positions[desk] / lanes].best_hopes[@positions[desk] % lanes] = hope
}
