fn at(x: F64, y: F64) -> Point { Point { x, y } }

test "addresses are classified from their own values, and a repeat costs nothing" {
  homes = [at(10.0, 0.0), at(55.25, 0.0), at(60.0, 0.0), at(55.25, 0.0)]
  map = draw(Request { levels: [55.0, 65.0], addresses: homes, margin: 0.5 }, point => point.x)

  expect map.findings.map(finding => finding.value) == [10.0, 55.25, 60.0, 55.25]
  expect map.findings.map(finding => finding.verdict)
    == [:band(0), :too_close(0), :band(1), :too_close(0)]
  expect map.too_close == [1, 3] and map.samples == 3
}

fn refusal(request: Request) -> Problem? {
  _ = draw(request, _ => panic("a refused request doesn't reach the model")) catch problem {
    return problem
  }

  none
}

test "a bad request is refused before the model is called" {
  not_finite = each(F64.nan(), F64.infinity())
  expect refusal(Request { levels: [65.0, 55.0] }) == :bad_levels
  expect refusal(Request { levels: [], margin: each(-1.0, not_finite) }) == :bad_margin
  expect refusal(Request { levels: [], addresses: [at(0.0, 0.0), at(0.0, not_finite)] })
    == :bad_address(1)
}
