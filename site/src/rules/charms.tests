test "a charm answers up to its outline, and no further" {
  // The fans point to the right.
  (kind, inside, outside) = each<(Kind, List<(F64, F64)>, List<(F64, F64)>)>(
    (Kind.snowflake, [(0.0, -11.0), (8.0, 8.0)], [(0.0, -12.0), (9.0, 9.0)]),
    (:lantern, [(8.0, 15.0), (3.0, 5.5), (-3.0, 24.5)], [(9.0, 15.0), (0.0, 4.0), (5.0, 24.5)]),
    (:small_lantern(Point { x: 9.0 }), [(14.0, 0.0), (9.0, 6.0)], [(15.0, 0.0), (9.0, 7.0)]),
    (:fan(1.0), [(20.0, 0.0), (9.0, 17.0), (-2.0, 0.0)], [(21.0, 0.0), (6.0, -17.0), (-4.0, 0.0)]),
    (:fan(0.0), [(19.0, 3.0), (4.0, 0.0)], [(19.0, -4.0), (9.0, 17.0), (21.0, 0.0)]),
  )

  charm = Charm { week: 0, kind, origin: Point {}, angle: if kind is :fan(_) { 1.57 } else { 0.0 } }
  expect inside.all(((x, y)) => charm.covers(Point { x, y }))
  expect not outside.any(((x, y)) => charm.covers(Point { x, y }))
}
