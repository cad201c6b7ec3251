test "a visit's parts are read back, at their largest too" {
  (at, its_key, arc) = each((0, 0, 0), (5, 9, 4), ((1 << 29) - 1, u32.max_value(), 7))
  visit = new(u32(at), u32(its_key), u32(arc))
  expect corner(visit) == at and key(visit) == its_key and back(visit) == arc
}
