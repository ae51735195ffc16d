fn is_template(count: Int, marked_count: Int, page_count: Int) -> Bool {
  Spread { count, marked_count }.is_template(page_count)
}

test is_template {
  4, 0, 5      => true
  79, 0, 100   => false
  3, 0, 3      => true
  2, 0, 2      => false
  2, 1, 2      => true
  79, 900, 100 => false
  0, 3, 0      => false
}
