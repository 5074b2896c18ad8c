// The lemma for the rule in rules/report.stet. It shows that the stretches that are marked the same
// add up to the positions within the tolerance.
part of report

proof fn same_stretches_add_up(stretches: [Stretch], points: [Point], tolerance: Tolerance) {
  require stretches.size > 0 and stretches[0].from == 0
  require every i in 1..stretches.size { stretches[i].from == stretches[i - 1].to + 1 }
  require every stretch in stretches {
    stretch.from <= stretch.to < points.size and every at in stretch.from..=stretch.to {
      (stretch.marking.mark is :same) == is_within(points[at], tolerance)
    }
  }

  spec last = stretches[stretches.size - 1]
  claim stretches.filter(each => each.marking.mark == :same).sum(each => each.to - each.from + 1)
    == points[..last.to + 1].count(point => is_within(point, tolerance))

  if stretches.size > 1 {
    same_stretches_add_up(stretches[..stretches.size - 1], points, tolerance)
  }

  prove points[last.from..last.to + 1].count(point => is_within(point, tolerance))
    == if last.marking.mark is :same { last.to - last.from + 1 } else { 0 }
}
