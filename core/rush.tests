test "a rush begins when the items and the lookouts add up to 200" {
  items = each(1, 100, 199)
  expect is_beginning(items, 200 - items) and not is_beginning(items, 199 - items)
}

test "a rush goes on only if 4 items came for 200 dozers during the doze" {
  var gauge = Gauge.new()
  for _ in 0..10 { gauge.note_item(200) }
  before_doze = gauge
  (items, dozers) = (each(3, 4), each(199, 200))
  for _ in 0..items { gauge.note_item(dozers) }
  expect gauge.shows_rush_since(before_doze) == (items == 4 and dozers == 200)
}
