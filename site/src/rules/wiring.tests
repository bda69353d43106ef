import ./equipment { Specs }
import ./helpers { labels, route }

const three_by_two = Slicing.whole(Grid { columns: 3, rows: 2 })
const three_tiles = Budget { per_tile: 100, per_chain: 399 }

fn wired(routes: [Str]) -> List<Text> {
  labels(Wiring(three_by_two, three_tiles, routes.map(text => route(text))).chains)
}

test "sound routes are kept as they are, and numbered from the left" {
  expect wired(["3B 3A", "1B 2B", "1A 2A"]) == ["1A 2A", "1B 2B", "3B 3A"]
}

test "a route is cut where it's full" {
  expect wired(["1A 2A 3A 3B 2B 1B"]) == ["1A 2A 3A", "3B 2B 1B"]
}

test "a route is cut where it jumps, and skips tiles that are taken or missing" {
  expect wired(["1A 2B 3B 4B", "3B 3A 2A 1A", "1B"]) == ["1A", "1B", "2B 3B", "3A 2A"]
}

test "a route is cut at every seam that it crosses, and chains are numbered slice by slice" {
  // The slices are two tiles each way.
  quarters = Slicing(Grid { columns: 4, rows: 4 }, Specs { input_width: 352, input_height: 352 })
  routes = [route("2A 3A 3B 2B 2C 1C 1B 1A")]
  expect labels(Wiring(quarters, three_tiles, routes).chains)
    == ["1B 1A", "2A", "2B", "1D 2D", "2C 1C", "3A 3B", "4A 4B", "3C 3D", "4C 4D"]
}

test "tiles that no route visits are still wired" {
  expect wired([]) == ["1A 1B", "2A 2B", "3A 3B"]
}

test "a chain can be exactly at its limit" {
  expect Budget { per_tile: 100, per_chain: 400 }.most_tiles() == 4
}

test "a chain's load and jumpers are counted from its tiles" {
  wiring = Wiring(three_by_two, three_tiles, [route("1A 2A 3A"), route("3B 2B")])
  expect wiring.chains.map(chain => wiring.load(chain)) == [300, 100, 200]
  expect wiring.jumpers() == 3
  expect wiring.chain_of(Cell { column: 1, row: 1 }) == 2
}
