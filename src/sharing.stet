// Decides how many tiles of each glaze go to the positions of each shade, for the least error.
import graph
import ./color { Color }
import ./color_error
import ./palette { Palette }

// `shares[shade][glaze]` is how many positions of that shade get that glaze. The prices show that
// nothing is better: if each glaze cost its price on top of its error, no position would want to
// change, and yet every arrangement pays the same in prices, since it uses the same tiles.
pub data Sharing { shares: List<List<Size>>, prices: List<Int> }

// `supply` counts the tiles of each glaze, and `demand` the positions of each shade.
pub fn Sharing.cheapest(supply: Palette, demand: Palette) -> Sharing {
  claim result.has_best_buys(supply.counts.keys(), demand.counts.keys())

  (glazes, shades) = (supply.counts.keys(), demand.counts.keys())
  shares = cheapest_flow(supply, demand)
  found = Sharing { prices: find_prices(glazes, shades, shares), shares }
  if not found.has_best_buys(glazes, shades) { panic("the flow isn't the cheapest") }
  found
}

// The positions flow from a source to their shades, on to the glazes, and into a sink.
fn cheapest_flow(supply: Palette, demand: Palette) -> List<List<Size>> {
  (glazes, shades) = (supply.counts.entry_list(), demand.counts.entry_list())
  source = shades.size + glazes.size
  sink = source + 1
  var edges = List<(Int, Int)>(), capacities = List<u32>(), costs = List<u32>()
  for from, shade in shades {
    for to, glaze in glazes {
      edges.push((from, shades.size + to))
      capacities.push(u32(shade.value))
      costs.push(u32(color_error.measure_colors(glaze.key, shade.key)))
    }
  }

  for node, entry in shades + glazes {
    edges.push(if node < shades.size { (source, node) } else { (node, sink) })
    capacities.push(u32(entry.value))
    costs.push(0)
  }

  network = graph.Network.from_edges(sink + 1, edges) else panic("the edges join its nodes")
  flow = network.min_cost_flow(source, sink, capacities, costs, shades.sum(shade => shade.value))
  List.filled_by(shades.size, shade => {
    List<Size>.filled_by(glazes.size, glaze => flow.edge_flows[shade * glazes.size + glaze])
  })
}

// Lowers each glaze's price until those who get it would choose it. This is Bellman and Ford's
// method, which settles within a pass for each glaze if the shares are the cheapest.
fn find_prices(glazes: [Color], shades: [Color], shares: [List<Size>]) -> List<Int> {
  var prices = List.filled(glazes.size, 0)
  for _ in glazes {
    for number, shade in shades {
      errors = glazes.map(glaze => color_error.measure_colors(glaze, shade))
      for given, share in shares[number] {
        if share == 0 { continue }
        for other, error in errors {
          prices[given] = min(prices[given], prices[other] + error - errors[given])
        }
      }
    }
  }

  prices
}

// Whether no shade gets a glaze that costs it more than another would, in error and price together.
pub fn Sharing.has_best_buys(self, glazes: [Color], shades: [Color]) -> Bool {
  @prices.size == glazes.size and @shares.size == shades.size and every number, shade in shades {
    @shares[number].size == glazes.size and every given, glaze in glazes {
      @shares[number][given] == 0 or every other, rival in glazes {
        i128(@prices[given]) + color_error.measure_colors(glaze, shade)
          <= i128(@prices[other]) + color_error.measure_colors(rival, shade)
      }
    }
  }
}
