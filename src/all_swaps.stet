// Scores every possible swap, from the whole product of trips and distances.
//
// The desks of one block are scored against those of another at a time. That takes each of their
// occupants' tile for the other block, so every tile of the product is worked out about once, and
// none has to be kept.
import parallel
import ./costs { Costs, Seat, Standing }
import ./office { Colleague }
import ./packs { Pack, Packs }
import ./plan { Plan }
import ./tiles { Tile, higher, highest_in, lanes }

// Stands for no swap at all. No saving is this low, since each of the two people gains or loses at
// most `max_length`.
pub const no_saving = i32.min_value()

// A desk's largest savings, apart from zeros, by the standing of the other desk.
pub type Peaks = [i32; 2]

// Returns each desk's peaks among its swaps with desks in its own block and earlier ones. That
// takes in every swap that moves no fixed person, whether or not it meets their needs.
pub fn peaks(plan: Plan, costs: Costs, packs: Packs) -> List<Peaks> {
  // The last blocks take longest, so they go first.
  count = costs.office.distances.block_count
  by_block = parallel.filled_by(count, n => score_block(plan, costs, packs, count - 1 - n))
  var found = List<Peaks>.filled(costs.seats.size, [no_saving; 2])
  for scores in by_block {
    for (desk, best) in scores { found[desk] = best }
  }

  found
}

const standings = [Standing.unsettled, :settled]

// A desk that's being scored, and its largest savings so far in each lane.
type Row { desk: u32, tops: [Tile; 2] = [[no_saving; lanes]; 2] }

// What has to come off the saving for one row's swap with a colleague's desk (`Costs.overlap`).
type Overlap { row: Size, desk: u32, amount: i32 }

// Scores the desks of a block against those of that block and the earlier ones.
simd fn score_block(plan: Plan, costs: Costs, packs: Packs, block: Size) -> List<(u32, Peaks)> {
  var rows = List<Row>()
  for standing in standings {
    for pack in packs.group(standing, block) {
      for desk in pack.desks[..pack.count] { rows.push(Row { desk }) }
    }
  }

  overlaps = overlaps_by_block(plan, costs, rows)

  // For each pack of the other block, what its occupants would gain at each hub of this one.
  var gains = List<[Tile; lanes]>()
  for other_block in 0..=block {
    groups = [packs.group(:unsettled, other_block), packs.group(:settled, other_block)]
    gains.grow_to(groups[0].size + groups[1].size, [[0; lanes]; lanes])
    var n = 0
    for group in groups {
      for pack in group {
        find_gains(costs, pack, block, edit gains[n])
        n += 1
      }
    }

    var left = overlaps[other_block][..]
    for number, edit row in rows {
      seat = costs.seats[row.desk]
      tile = costs.tile(seat.person, other_block)
      own_count = left.find_where(overlap => overlap.row != number) else left.size
      n = 0
      for standing, group in groups {
        var tops = row.tops[standing]
        for pack in group {
          tops = higher(
            tops,
            savings_with(pack, seat, tile, gains[n][seat.hub % lanes], left[..own_count]),
          )
          n += 1
        }

        row.tops[standing] = tops
      }

      left = left[own_count..]
    }
  }

  rows.map(row => (row.desk, [highest_in(row.tops[0]), highest_in(row.tops[1])]))
}

inline fn find_gains(costs: Costs, pack: Pack, block: Size, edit gains: [Tile; lanes]) {
  for k, desk in pack.desks[..pack.count] {
    seat = costs.seats[desk]
    tile = costs.tile(seat.person, block)
    for hub in 0..lanes { gains[hub][k] = seat.cost -% tile[hub] }
  }
}

// Returns the savings of a seat's swaps with a pack, or `no_saving` for those that are zero. `tile`
// has the seat's costs in the pack's block, and `theirs` the pack's gains at the seat's hub.
inline fn savings_with(
  pack: Pack,
  seat: Seat,
  tile: Tile,
  theirs: Tile,
  overlaps: [Overlap],
) -> Tile {
  var savings = pack.gains(seat, tile)
  for k in 0..lanes {
    savings[k] = savings[k] +% theirs[k] -% pack.trips[k] *% seat.spur
  }

  for Overlap { desk, amount, .. } in overlaps {
    for k in 0..lanes {
      savings[k] = savings[k] -% if pack.desks[k] == desk { amount } else { 0 }
    }
  }

  for k in 0..lanes {
    savings[k] = if (i32(k) < pack.count) & (savings[k] != 0) { savings[k] } else { no_saving }
  }

  savings
}

fn overlaps_by_block(plan: Plan, costs: Costs, rows: [Row]) -> List<List<Overlap>> {
  distances = costs.office.distances
  var overlaps = List.filled(distances.block_count, List<Overlap>())
  for number, row in rows {
    seat = costs.seats[row.desk]
    person = seat.person else continue
    for Colleague { person: other, trips } in costs.office.colleagues(person) {
      hub = costs.hub_of(other)
      if hub / lanes > seat.hub / lanes { continue }
      amount = 2 * (trips * distances.between_hubs(hub, seat.hub))
      overlaps[hub / lanes].push(Overlap { row: number, desk: u32(plan.desk_of[other]), amount })
    }
  }

  overlaps
}
