// A saving for each desk, kept so that the highest is quick to find.
import ./all_swaps { no_saving }

const group_size = 64

pub type Peaks { by_desk: List<[i32; group_size]>, by_group: List<i32> }

pub fn Peaks.new(desk_count: Size) -> Peaks {
  count = desk_count.ceil_div(group_size)
  Peaks {
    by_desk: List<[i32; group_size]>.filled(count, [no_saving; group_size]),
    by_group: List.filled(count, no_saving),
  }
}

pub inline fn Peaks.get(self, desk: Size) -> i32 { @by_desk[desk / group_size][desk % group_size] }

pub inline fn Peaks.set(edit self, desk: Size, saving: i32) {
  group = desk / group_size
  had = replace(edit @by_desk[group][desk % group_size], saving)
  if saving >= @by_group[group] {
    @by_group[group] = saving
  } else if had == @by_group[group] {
    @by_group[group] = highest_of(@by_desk[group])
  }
}

pub inline fn Peaks.highest(self) -> i32 { highest_of(@by_group) }

// Passes on each desk that has the highest saving, which is given.
pub inline fn Peaks.each_with(self, highest: i32, visit: fn(Size)) {
  for group, saving in @by_group {
    if saving != highest { continue }
    var found: u64 = 0
    for k in 0..group_size {
      found |= if @by_desk[group][k] == highest { u64(1) << k } else { 0 }
    }

    while found != 0 {
      visit(group * group_size + found.trailing_zeros())
      found &= found - 1
    }
  }
}

inline fn highest_of(savings: [i32]) -> i32 {
  var highest = no_saving
  for saving in savings { highest = max(highest, saving) }
  highest
}
