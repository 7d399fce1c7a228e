import sim
import ./avoiding
import ./plain

fn text_of(query: Query, shortest: Period, longest: Period, sizes: Sizes) -> Text {
  listing = Listing.new(query, shortest, longest, sizes)
  var bytes = List<u8>()
  listing.write(piece => bytes.extend(piece))
  expect bytes.size == listing.size()
  bytes.into_text() else panic("it isn't text")
}

fn plain_text(query: Query, shortest: Period, longest: Period) -> Text {
  plain.ranked(query, shortest, longest).map(found => "{plain.line(found)}\n").join("")
}

test "the text is the plain version's, however the work is divided" (_run: u16) {
  (query, longest) = plain.any_search()
  shortest = sim.one_of([1, longest])
  expected = plain_text(query, shortest, longest)
  sizes = Sizes {
    starts_at_once: 1 + Sim.below(9),
    page_cells: 1 + Sim.below(300),
    piece_bytes: 1 + Sim.below(500),
  }

  expect text_of(query, shortest, longest, sizes) == expected
  expect text_of(query, shortest, longest, Sizes {}) == expected
}

test "a page of many thousands of cells, cut into pieces" {
  query = Query { limits: Limits { balls: 4, height: 9 } }
  expect text_of(query, 8, 8, Sizes { piece_bytes: 4096 }) == plain_text(query, 8, 8)
}

test "long patterns, with scores that are wider than their column" {
  query = Query { limits: Limits { balls: 1, height: 35, avoided: avoiding.all_but("0 y z") } }
  expected = plain_text(query, 95, 110)
  expect expected.contains("ground  -1060\n")
  expect text_of(query, 95, 110, Sizes { piece_bytes: 50 }) == expected
}

// They range from nearly all 1s to nearly all 0s.
test "scores that are too far apart for one page's levels" {
  query = Query { limits: Limits { balls: 1, height: 35, avoided: avoiding.all_but("0 1 z") } }
  expect text_of(query, 110, 110, Sizes {}) == plain_text(query, 110, 110)
}

test "long prime patterns" {
  query = Query { limits: Limits { balls: 3, height: 6 }, only_prime: true }
  expect text_of(query, 1, 20, Sizes { piece_bytes: 1000 }) == plain_text(query, 1, 20)
}
