import ./catalogue

test "a list's pages have each entry once, nine at a time unless ten would do" {
  kinds = each(0..=40)
  all = List.filled_by(kinds, at => Entry { mark: :stray, piece: catalogue.grit, count: at + 1 })
  var seen = List<Entry>()
  for number in 0..page_count(kinds) {
    shown = page(all, number)
    expect shown.entries.size == if kinds <= 10 { kinds } else { min(kinds - seen.size, 9) }
    expect kinds == 0 or not shown.entries.is_empty()
    seen.extend(shown.entries)
    expect shown.kinds_after == kinds - seen.size
  }

  expect seen == all
}
