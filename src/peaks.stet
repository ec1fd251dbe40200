// A saving for each desk, kept so that the highest is quick to find.
import masks
import ./all_swaps { no_saving }

const group_size = 64

pub type PeakIndex { by_desk: List<[i32; group_size]>, by_group: List<i32> }
  claim @by_group.size == @by_desk.size
  claim every group, savings in @by_desk { is_highest(savings, @by_group[group]) }

spec fn is_highest(savings: [i32], highest: i32) -> Bool {
  (every saving in savings { saving <= highest }) and (highest == no_saving or savings.has(highest))
}

pub spec fn PeakIndex.at(self, desk: Size) -> Int {
  opaque

  if desk / group_size < @by_desk.size {
    @by_desk[desk / group_size][desk % group_size]
  } else {
    no_saving
  }
}

pub fn PeakIndex.new(desk_count: Size) -> PeakIndex {
  count = desk_count.ceil_div(group_size)
  PeakIndex {
    by_desk: List<[i32; group_size]>.filled(count, [no_saving; group_size]),
    by_group: List.filled(count, no_saving),
  }
}

pub inline fn PeakIndex.get(self, desk: Size) -> i32 {
  claim result == @at(desk)

  @by_desk[desk / group_size][desk % group_size]
}

pub inline fn PeakIndex.set(edit self, desk: Size, saving: i32) {
  claim every other: Size {
    @at(other) == if other == desk { saving } else { (old self).at(other) }
  }

  group = desk / group_size
  had = replace(edit @by_desk[group][desk % group_size], saving)
  if saving >= @by_group[group] {
    @by_group[group] = saving
  } else if had == @by_group[group] {
    @by_group[group] = highest_of(@by_desk[group])
  }
}

pub inline fn PeakIndex.highest(self) -> i32 {
  claim every desk: Size { @at(desk) <= result }
  claim result == no_saving or @tops_a_group(result)

  highest_of(@by_group)
}

pub spec fn PeakIndex.tops_a_group(self, saving: i32) -> Bool {
  saving != no_saving and @by_group.has(saving)
}

// Returns the first desk from `start` on that has the highest saving, which is given.
pub inline fn PeakIndex.next_with(self, highest: i32, start: Size) -> Size? {
  claim if result is some(desk) {
    @at(desk) == highest
  } else {
    start > 0 or not @tops_a_group(highest)
  }

  for group in start / group_size..@by_group.size {
    if @by_group[group] != highest { continue }
    var found = masks.bitmask_x64(k => @by_desk[group][k] == highest)
    if start > group * group_size { found &= u64.max_value() <<% (start % group_size) }
    if found != 0 { return group * group_size + masks.first_set_bit(found) }
  }

  none
}

pub inline fn highest_of(savings: [i32]) -> i32 {
  claim is_highest(savings, result)

  var highest = no_saving
  for saving in savings { highest = max(highest, saving) }
  highest
}
