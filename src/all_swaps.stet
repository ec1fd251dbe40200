// Scores every possible swap, from the whole product of trips and distances.
//
// The desks of one block are scored against those of another at a time. That takes each of their
// occupants' tile for the other block, so every tile of the product is worked out about once, and
// none has to be kept.
import parallel
import ./costs { Costs, Standing }
import ./office { Colleague }
import ./plan { Plan }
import ./routes { Tile, lanes }

// Stands for no swap at all. No saving is this low, since each of the two people gains or loses at
// most `max_length`.
pub const no_saving = i32.min_value()

// A desk's largest savings, apart from zeros, by the standing of the other desk.
pub type Peaks = [i32; 2]

// Returns each desk's peaks among its swaps with desks in its own block and earlier ones. That
// takes in every swap that moves no fixed person, whether or not it meets their needs.
pub fn peaks(plan: Plan, costs: Costs) -> List<Peaks> {
  packs = packs_by_block(costs)

  // The last blocks take longest, so they go first.
  by_block = parallel.filled_by(packs.size, n => score_block(plan, costs, packs[..packs.size - n]))
  var found = List<Peaks>.filled(costs.seats.size, [no_saving; 2])
  for scores in by_block {
    for (desk, best) in scores { found[desk] = best }
  }

  found
}

// Up to 16 desks that have the same block and standing, one in each lane.
type Pack {
  standing: Standing,
  count: Size = 0,
  desks: [u32; lanes] = [0; lanes],
  hubs: [u32; lanes] = [0; lanes],  // Within the block.
  spurs: Tile = [0; lanes],
  trips: Tile = [0; lanes],
}

fn packs_by_block(costs: Costs) -> List<List<Pack>> {
  var packs = List.filled(costs.office.distances.block_count, List<Pack>())
  for standing in [Standing.unsettled, :settled] {
    for desk, seat in costs.seats {
      if seat.standing != standing { continue }
      edit list = packs[seat.hub / lanes]
      if not (list.last() is some(last) and last.standing == standing and last.count < lanes) {
        list.push(Pack { standing })
      }

      edit pack = list[list.size - 1]
      k = pack.count
      (pack.desks[k], pack.hubs[k]) = (u32(desk), seat.hub % lanes)
      (pack.spurs[k], pack.trips[k], pack.count) = (seat.spur, seat.trips, k + 1)
    }
  }

  packs
}

// A desk that's being scored, and its largest savings so far in each lane.
type Row { desk: u32, tops: [Tile; 2] = [[no_saving; lanes]; 2] }

// What has to come off the saving for one row's swap with a colleague's desk (`Costs.overlap`).
type Overlap { row: Size, desk: u32, amount: i32 }

// Scores the desks of the last block in `packs` against those of all of them.
simd fn score_block(plan: Plan, costs: Costs, packs: [List<Pack>]) -> List<(u32, Peaks)> {
  block = packs.size - 1
  var rows = packs[block].flat_map(pack => pack.desks[..pack.count].map(desk => Row { desk }))
  overlaps = overlaps_by_block(plan, costs, rows)

  // For each pack of the other block, and each hub of this one, what its occupants would gain
  // there.
  var gains = List<[Tile; lanes]>()
  for other_block, others in packs {
    gains.grow_to(others.size, [[0; lanes]; lanes])
    for n, pack in others {
      for k, desk in pack.desks[..pack.count] {
        seat = costs.seats[desk]
        tile = costs.tile(seat.person, block)
        for hub in 0..lanes { gains[n][hub][k] = seat.cost -% tile[hub] }
      }
    }

    var left = overlaps[other_block][..]
    for number, edit row in rows {
      seat = costs.seats[row.desk]
      tile = costs.tile(seat.person, other_block)
      own_count = left.find_where(overlap => overlap.row != number) else left.size
      for n, pack in others {
        theirs = copy gains[n][seat.hub % lanes]
        var savings: Tile = [0; lanes]
        for k in 0..lanes {
          own = seat.gain(tile[pack.hubs[k] % lanes], pack.spurs[k])
          savings[k] = own +% theirs[k] -% pack.trips[k] *% seat.spur
        }

        for overlap in left[..own_count] {
          for k in 0..lanes {
            savings[k] = savings[k]
              -% if pack.desks[k] == overlap.desk { overlap.amount } else { 0 }
          }
        }

        edit tops = row.tops[Int(pack.standing)]
        count = i32(pack.count)
        for k in 0..lanes {
          tops[k] =
            max(tops[k], if (i32(k) < count) & (savings[k] != 0) { savings[k] } else { no_saving })
        }
      }

      left = left[own_count..]
    }
  }

  rows.map(row => (row.desk, [row.tops[0].max() else no_saving, row.tops[1].max() else no_saving]))
}

fn overlaps_by_block(plan: Plan, costs: Costs, rows: [Row]) -> List<List<Overlap>> {
  distances = costs.office.distances
  var overlaps = List.filled(distances.block_count, List<Overlap>())
  for number, row in rows {
    seat = costs.seats[row.desk]
    person = seat.person else continue
    for Colleague { person: other, trips } in costs.office.colleagues(person) {
      hub = costs.hub_of[other]
      if hub / lanes > seat.hub / lanes { continue }
      amount = 2 * (trips * distances.between_hubs(hub, seat.hub))
      overlaps[hub / lanes].push(Overlap { row: number, desk: u32(plan.desk_of[other]), amount })
    }
  }

  overlaps
}
