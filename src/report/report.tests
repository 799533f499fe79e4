import ../fixtures { Leftovers, generated_run }

test "any markers can be reported" (leftovers: [Leftovers; 5], rows: u8) {
  scanned = Scan { run: generated_run(leftovers), skipped: [] }
  expect render(scanned, Moment.from_ms(10), 3, Int(rows) + 1).ends_with("Not read: none\n")
}
