// The rule in README.md about the counts. The lemma that leads to it is in proofs/report.stet.
part of report

spec fn is_within(point: Point, tolerance: Tolerance) -> Bool {
  (point.newer.speed.units - point.older.speed.units).abs() <= tolerance.units
    and (point.newer.speed == 0) == (point.older.speed == 0)
}

// No wider difference can hide in the count of positions that are the same.
pub proof fn only_small_differences_count_as_the_same(
  points: [Point],
  causes: [Cause],
  tolerance: Tolerance,
) {
  require points.size > 0

  claim if comparison.stretches(points, causes, tolerance) returns stretches {
    if count_positions(stretches, :same) returns same {
      same == points.count(point => is_within(point, tolerance))
    }
  }

  if comparison.stretches(points, causes, tolerance) returns stretches {
    same_stretches_add_up(stretches, points, tolerance)
  }
}
