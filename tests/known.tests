// Brings known samples to a request, and checks what they save and what's handed back.

import contours { Request }
import ./helpers { Drawing, airport, are_drawn_alike, areas, at, bits_of, noise, record, sample }

test "a map hands back the known samples, each place once, and then the calls in order" {
  known = [sample(9e9, -0.0, 0.0), sample(500.0, 0.0, F64.nan()), sample(9e9, 0.0, -0.0)]
  request = Request { ..airport, known, addresses: [at(-0.0, 7.0)] }
  Drawing { map, calls, .. } = record(request, noise)

  expect bits_of(map.known) == bits_of(known[..2] + calls) and map.samples == calls.size
}

test "another level costs only the samples that are new" {
  known = contours.draw(airport, noise).known
  request = Request { ..airport, levels: [55.0, 60.0, 65.0] }
  (fresh, map) = (contours.draw(request, noise), contours.draw(Request { ..request, known }, noise))

  expect known.size == 865 and map.samples == 120 and fresh.samples == 985
  expect areas(map)[1] == "3.143" and are_drawn_alike(map, fresh)
}

test "another address costs only the samples that are new" {
  known = contours.draw(airport, noise).known
  request = Request { ..airport, known, addresses: [at(900.0, 200.0)], address_depth: 3 }
  expect contours.draw(request, noise).samples == 12
}

test "samples that a map has no use for aren't drawn, but are handed back" {
  known = contours.draw(airport, noise).known
  request = Request { ..airport, depth: 2 }
  map = contours.draw(Request { ..request, known }, noise)

  expect map.samples == 0 and map.known == known
  expect are_drawn_alike(map, contours.draw(request, noise))
}

test "a known sample stands in for an address at exactly its place" {
  homes = [at(900.0, 200.0), at(900.001, 200.0)]
  request = Request { ..airport, addresses: homes, known: [sample(900.0, 200.0, 70.0)] }
  map = contours.draw(request, point => {
    expect point != homes[0]
    noise(point)
  })

  expect map.findings[0].value == 70.0 and map.findings[1].value.to_fixed(2) == "60.71"
  expect map.findings.map(finding => finding.verdict) == [:band(2), :band(1)]
  expect map.misdrawn == [0]
}

test "a known sample stands in for a corner, whatever its value" {
  value = each(70.0, F64.nan(), F64.infinity(), -F64.infinity())
  request = Request { ..airport, depth: 3 }
  expect are_drawn_alike(
    contours.draw(Request { ..request, known: [sample(-0.0, 2500.0, value)] }, noise),
    contours.draw(request, point => if point == at(0.0, 2500.0) { value } else { noise(point) }),
  )
}
