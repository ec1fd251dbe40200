test "as_printed agrees with the tables on every character" {
  for code in 0..0x110000 {
    char = Char.of(u32(code)) else continue
    name: Text = "a{char}b"
    expect "{as_printed(name)}\n" == unicode.format_table([[name]], [])
  }
}
