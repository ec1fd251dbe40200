test "the highest saving, and the desks that have it, are those of a plain list" (
  changes: List<(u8, i8)>,
) {
  var peaks = PeakIndex(200), plain = List.filled(200, no_saving)
  for (number, saving) in changes {
    desk = number % 200
    plain[desk] = saving % 4
    peaks.set(desk, plain[desk])
    expect peaks.highest() == plain.max()

    var found = List<Int>(), start: Size = 0
    while peaks.next_with(peaks.highest(), start) is some(other) {
      found.push(other)
      start = other + 1
    }

    expect found == List.filled_by(200, n => n).filter(n => plain[n] == peaks.highest())
  }
}
