// How the benchmarks and the programs in test_programs/ report what they find.

pub fn check(is_right: Bool) {
  if not is_right { panic("the table gave a wrong answer") }
}

pub fn print_row(title: Str, cells: [Text]) {
  Console.print(title.pad_end(24) + cells.map(cell => cell.pad_start(13)).join(""))
}
