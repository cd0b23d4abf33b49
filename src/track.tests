import ./samples { at }

expect Track([]) fails :no_points
expect Track([at(1, 0, 9001)]) fails :bad_point
expect Track([at(1, 0, 0), at(1, 0, 0)]) fails :out_of_order
expect Track([at(1, 0, 0), at(3, 0, 0), at(2, 0, 0)]) fails :out_of_order
expect Track([at(1, 0, 0), at(86_402, 0, 0)]) fails :too_long
expect Track([at(1, 0, 0), at(86_401, 0, 9000)]).points[1].time == 86_401
expect Track(List.filled_by(3600, i => at(i, 0, 0))).points.size == 3600
expect Track(List.filled_by(3601, i => at(i, 0, 0))) fails :too_many_points
