// Why the claims of one size can all be taken before the others.
part of countdown

// The weight of the ways for all but `others` of these claims to have a size with these odds.
spec fn ways(odds: Int, claims: Int, others: Int) -> Int {
  decreases claims

  if claims <= 0 {
    return if others == 0 { 1 } else { 0 }
  }

  odds * ways(odds, claims - 1, others) + ways(odds, claims - 1, others - 1)
}

spec fn is_ways_row(row: [Nat], odds: Int, claims: Int) -> Bool {
  row.size == claims + 1
    and every others, weight in row { weight.value() == ways(odds, claims, others) }
}

spec fn is_ways_triangle(triangle: [List<Nat>], odds: Int) -> Bool {
  every claims, row in triangle { is_ways_row(row, odds, claims) }
}
