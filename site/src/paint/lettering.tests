test "no name is written where a speck could be" {
  for legs in course.from_houses {
    for leg in legs {
      (top, foot) = (leg.top.height, leg.foot.height)
      bed = Area(leg.place(top, -1.0), leg.place(foot, 1.0))
        .joined(Area(leg.place(top, 1.0), leg.place(foot, -1.0)))
      for corner in city.corners { expect not space_for(corner).overlaps(bed.grown(1.0)) }
    }
  }
}
