test "the highest saving, and the desks that have it, are those of a plain list" (
  changes: List<(u8, i8)>,
) {
  var peaks = Peaks(200), plain = List.filled(200, no_saving)
  for (number, saving) in changes {
    desk = number % 200
    plain[desk] = saving % 4
    peaks.set(desk, plain[desk])
    expect peaks.highest() == plain.max()

    var found = List<Int>()
    peaks.each_with(peaks.highest(), other => found.push(other))
    expect found == List.filled_by(200, n => n).filter(n => plain[n] == peaks.highest())
  }
}
