test "it finds every place in a list of every size" {
  items = List.filled_by(each(0..=300), i => i)
  for place in 0..=items.size { expect count_leading(items, item => item < place) == place }
}
