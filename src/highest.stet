// For each group of desks and each block, a hope that none of the group's is above.
import ./costs { Standing }
import ./floor_plan { max_length }
import ./packs { group_number }
import ./tiles { Lanes, Tile, lanes, other_rows_stay, row_of }

// No hope is lower than this.
pub const no_hope: i32 = -max_length

// Both tables have the same hopes, in rows of `width` tiles with a lane for each block.
pub type Highest {
  width: Size,
  by_group: List<Tile>,
  by_goal: List<Tile>,  // By standing and the block that's hoped for.
}
  claim every standing: Standing {
    every from: Size {
      every to: Size {
        hope = entry(@by_goal, @width, standing, to, from)
        no_hope <= hope <= max_length and entry(@by_group, @width, standing, from, to) == hope
      }
    }
  }

spec fn entry(table: [Tile], width: Int, standing: Standing, block: Int, n: Int) -> Int {
  opaque

  row = row_of(table, width, 2 * block + Int(standing))
  if standing is not :fixed and 0 <= n < row.size * lanes {
    row[n / lanes][n % lanes]
  } else {
    no_hope
  }
}

pub spec fn Highest.hope(self, standing: Standing, from: Int, to: Int) -> Int {
  entry(@by_goal, @width, standing, to, from)
}

pub spec fn Highest.is_at_least(self, other: Highest) -> Bool {
  every standing: Standing {
    every from: Size {
      every to: Size { @hope(standing, from, to) >= other.hope(standing, from, to) }
    }
  }
}

pub fn Highest.new(width: Size) -> Highest {
  table = List<Tile>.filled(2 * width * lanes * width, [no_hope; lanes])
  Highest { width, by_group: table, by_goal: table }
}

// Returns the hopes for block `to` of the groups in the nth 16 blocks.
pub inline fn Highest.tile(self, standing: Standing, n: Size, to: Size) -> Tile {
  proved require standing is not :fixed
  claim every k in 0..lanes {
    result[k] == @hope(standing, n * lanes + k, to) and no_hope <= result[k] <= max_length
  }

  @by_goal.chunk(group_number(standing, to), @width)[n]
}

pub inline fn Highest.get(self, standing: Standing, from: Size, to: Size) -> i32 {
  @by_goal[group_number(standing, to) * @width + from / lanes][from % lanes]
}

pub inline fn Highest.set(edit self, standing: Standing, from: Size, to: Size, hope: i32) {
  proved require standing is not :fixed, no_hope <= hope <= max_length
  claim every other: Standing {
    every a: Size {
      every b: Size {
        @hope(other, a, b)
          == if other == standing and a == from and b == to {
            hope
          } else {
            (old self).hope(other, a, b)
          }
      }
    }
  }

  set_entry(edit @by_group, @width, standing, from, to, hope)
  set_entry(edit @by_goal, @width, standing, to, from, hope)
}

inline fn set_entry(
  edit table: [Tile],
  width: Size,
  standing: Standing,
  block: Size,
  n: Size,
  hope: i32,
) {
  proved require standing is not :fixed
  claim every other: Standing {
    every a: Size {
      every b: Size {
        entry(table, width, other, a, b)
          == if other == standing and a == block and b == n {
            hope
          } else {
            entry(old table, width, other, a, b)
          }
      }
    }
  }

  row = group_number(standing, block)
  table.chunk(row, width)[n / lanes][n % lanes] = hope
}

// Takes in one of a group's desks' hopes for the nth 16 blocks.
pub inline fn Highest.raise(edit self, standing: Standing, from: Size, n: Size, hopes: Tile) {
  proved require standing is not :fixed, every k in 0..lanes { hopes[k] <= max_length }
  claim @is_at_least(old self),
    every k in 0..lanes { hopes[k] <= @hope(standing, from, n * lanes + k) }

  known = copy @by_group.chunk(group_number(standing, from), @width)[n]
  prove every k in 0..lanes {
    known[k] == entry(@by_group, @width, standing, from, n * lanes + k)
  }

  var higher = Lanes.of(k => hopes[k] > known[k])
  while higher.take_first() is some(lane) {
    invariant @is_at_least(old self)
    invariant every k in 0..lanes {
      if higher.has(k) {
        hopes[k] > known[k]
      } else {
        hopes[k] <= @hope(standing, from, n * lanes + k)
      }
    }

    @set(standing, from, n * lanes + lane, hopes[lane])
  }
}
