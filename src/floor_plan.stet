// Works out how far it is between any two desks, from the walkways of a floor plan.
import graph
import parallel

// Lengths are whole tenths of a metre, so that every sum is exact. The upper bound of 100,000 km
// lets the difference between two sums of walks fit in a 32-bit vector lane.
pub const max_length = 1_000_000_000
pub type Length = i32 where 0 <= it <= max_length

// A corridor, a staircase or a lift, which can be used in both directions. It joins two places,
// each of which is a desk or any other point on the plan.
pub data Walkway { from: Size, to: Size, length: Length }

pub type RouteError = no_route(from: Size, to: Size) | too_far(from: Size, to: Size)

// Returns the length of the shortest walk from each desk to each other. The desks are the first
// `desk_count` places.
pub fn distances(desk_count: Size, place_count: Size, walkways: [Walkway]) -> List<List<Length>> {
  require desk_count <= place_count

  network = graph.Network.undirected(place_count, walkways.map(way => (Int(way.from), Int(way.to))))
    else panic("every walkway joins two of the places")
  lengths = walkways.map(way => u32(way.length))
  parallel.filled_by(desk_count, from => {
    routes = network.shortest_paths([from], lengths)
    var row = List<Length>()
    for to in 0..desk_count {
      length = routes.cost(to) else fail RouteError.no_route(from, to)
      row.push(Length.of(length) else fail RouteError.too_far(from, to))
    }

    row
  })
}
