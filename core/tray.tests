const item = Item { priority: 5, value: 50 }

test "a closed tray takes nothing more, and gives the same bundle again" {
  var tray = Tray.new()
  tray.open(1, 4)
  expect tray.hold(item) and tray.change(0, 6)
  changed = Arrival { item: Item { priority: 6, value: 50 }, first_priority: 5 }
  bundle = Bundle { number: 1, items: Frozen.of([changed]), changes: 1 }
  expect tray.close(1) == bundle
  expect not tray.hold(item) and not tray.change(0, 7) and tray.close(1) == bundle
}

test "a tray that's closed before its owner opens it stays closed" {
  var tray = Tray.new()
  tray.open(1, 4)
  expect tray.hold(item) and tray.close(2) == Bundle { number: 2, items: Frozen.of([]) }
  tray.open(2, 4)
  expect not tray.hold(item)
}

test "closing an earlier permit's tray leaves a later one open" {
  var tray = Tray.new()
  tray.open(2, 4)
  expect tray.close(1) is none and tray.hold(item)
}
