fn cove() -> Chart { Chart.new(100, ["#..", "..."]) }

fn site(name: Name, take at: List<(Int, Int)>) -> SiteSurvey { SiteSurvey { name, at } }

test "a site covers the cells that hold its points" {
  chart = cove()
  sites = Sites.new(chart, [site("a", [(0, 0), (99, 99), (100, 0)]), site("b", [(299, 199)])])
  expect sites.names() == ["a", "b"]
  expect sites.find("b") == 1 and sites.find("c") is none
  expect sites.all[0].cells == [Cell { column: 0, row: 0 }, Cell { column: 1, row: 0 }]

  (column, row) = (each(-1..=3), each(-1..=2))
  expected: SiteId? = match (column, row) {
    (0, 0) | (1, 0) => 0
    (2, 1) => 1
    else => none
  }

  expect sites.covering(chart, Cell { column, row }) == expected
}

test "a site has to be in the water" {
  point = each((50, 150), (-1, 0), (0, -1), (300, 0), (100, 200), (Int.min_value(), 0))
  expect Sites.new(cove(), [site("a", [(0, 0), point])]) fails :bad_site(:not_in_water("a"))
}

test "sites have names and cells of their own" {
  first = site("a", [(0, 0)])
  expect Sites.new(cove(), [first, site("a", [(100, 0)])]) fails :bad_site(:repeated_name("a"))
  expect Sites.new(cove(), [first, site("b", [(50, 50)])]) fails :bad_site(:shared_cell("a", "b"))
}

expect Sites.new(cove(), []) fails :wrong_count
expect Sites.new(cove(), [site("a", [])]) fails :bad_site(:no_points("a"))
