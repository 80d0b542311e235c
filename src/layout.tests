import random
import ./samples { strait }

// A raft in the strait's channel, with a point in each of these columns.
fn moored(name: Name, columns: [Int]) -> Entry {
  Entry { name, at: columns.map(column => (column * 1000 + 500, 1500)) }
}

// Draws the channel from the west, with the id of the raft in each cell.
fn channel(entries: [Entry]) -> Text {
  bay = strait()
  layout = Layout.new(bay, entries)
  marks = List.filled_by(12, column => {
    if layout.covering(bay, Cell { column, row: 1 }) is some(id) { "{id}" } else { "." }
  })

  marks.join("")
}

test "a layout has its own rafts and no others" {
  expect channel([Entry { name: "Far" }, Entry { name: "Near" }]) == "..1.....0..."
  expect channel([Entry { name: "Far" }]) == "........0..."
  expect channel([moored("New", [4, 5, 4]), Entry { name: "Near" }]) == "..1.00......"
}

test "a raft may lie over a bed, or where one that was left out or moved used to be" {
  expect channel([moored("New", [0, 2])]) == "0.0........."
  expect channel([moored("Near", [8]), moored("Far", [2])]) == "..1.....0..."
  expect channel([moored("New", [2]), moored("Near", [3])]) == "..01........"
}

test "two rafts can't share a cell, whichever is listed first" {
  (near, new) = (Entry { name: "Near" }, moored("New", [3, 2]))
  expect channel([near, new]) fails BadLayout.shared_cell("Near", "New")
  expect channel([new, near]) fails BadLayout.shared_cell("Near", "New")
  expect channel([new, moored("Far", [3])]) fails BadLayout.shared_cell("New", "Far")
}

test "every point has to be in the water" {
  point = each((500, 500), (-1, 1500), (12_000, 1500), (Int.min_value(), Int.max_value()))
  expect channel([Entry { name: "New", at: [(500, 1500), point] }]) fails BadLayout.not_in_water(
    "New"
  )
}

expect channel([]) fails BadLayout.wrong_count
expect channel(List.filled(101, Entry { name: "Near" })) fails BadLayout.wrong_count
expect channel([Entry { name: "Near" }, moored("Near", [5])]) fails BadLayout.repeated_name("Near")
expect channel([Entry { name: "West" }]) fails BadLayout.unknown_raft("West")
expect channel([moored("Near", [])]) fails BadLayout.no_points("Near")

test "a raft catches its share of larvae, whatever another raft did with them" {
  percent = each(0, 1, 30, 99, 100)
  (first_name, second_name) = each(("a", "b"), ("ab", "ba"), ("a", "a\0"))
  first = Raft { name: first_name, catch_percent: 50 }
  second = Raft { name: second_name, catch_percent: percent }
  var rng = random.new(1)
  lucks = List.filled_by(40_000, _ => rng.next())
  was_caught = each(false, true)
  group = lucks.filter(luck => first.catches(luck) == was_caught)

  // Each count is within four standard deviations of its mean.
  expect (group.size - 20_000).abs() <= 400
  chance = F64(percent) / 100.0
  mean = F64(group.size) * chance
  caught = F64(group.count(luck => second.catches(luck)))
  expect (caught - mean).abs() <= 4.0 * (mean * (1.0 - chance)).sqrt()
}
