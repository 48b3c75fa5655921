// These come from inverting the incomplete beta function in another program, and agree with the
// printed tables as far as those go. Each is the degrees, the number of ranges and the value.
const references: List<(Int, Int, F64)> = [
  (1, 1, 12.706205),
  (2, 1, 4.302653),
  (3, 1, 3.182446),
  (4, 1, 2.776445),
  (9, 1, 2.262157),
  (30, 1, 2.042272),
  (199, 1, 1.971957),
  (4, 3, 3.960786),
  (1, 45, 572.957213),
  (10, 45, 4.518385),
  (199, 45, 3.309060),
  (1, 4_500, 57295.779507),
  (3, 4_500, 58.311097),
  (199, 4_500, 4.509019),
]

test "critical values match the references" {
  for (degrees, ranges, expected) in references {
    expect (critical_value(degrees, 0.05 / F64(ranges)) - expected).abs() < 0.000001
  }
}
