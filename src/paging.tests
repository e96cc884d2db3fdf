test "large items end a page early, but it always has one" {
  (size, count) = each((2_000_000, 1), (600_000, 2))
  page = Paging {}.page_of([1, 2, 3], row => "{row}", _ => "x".repeat(size))
  expect page.items.size == count and page.next == "{count}"
}
