// What the dish is said to be doing.
part of mount

pub type Activity =
  | idle
  | parking
  | parked
  | slewing(id: Int)
  | waiting(id: Int)
  | tracking(id: Int)

pub fn Mount.activity(self) -> Activity {
  claim (result is :idle) == (@schedule.bookings.is_empty() and @park is none)
  claim (result is :parking | :parked) == @is_free_until(@dish.time + 1)
  claim if result is :parking | :parked { (result is :parked) == (@park == @dish.direction) }
  claim every booking in @schedule.bookings {
    (result == :tracking(booking.id))
      == (booking.plan.first().time <= @dish.time <= booking.plan.last().time)
  }

  claim if @schedule.bookings.first() is some(next) and @dish.time < next.plan.first().time {
    is_there = @dish.direction == next.plan.first().direction
    @is_free_until(@dish.time + 1)
      or result == if is_there { :waiting(next.id) } else { :slewing(next.id) }
  }

  if @is_free_to_park() {
    return if @park == @dish.direction { :parked } else { :parking }
  }

  next = @schedule.bookings.first() else return :idle
  if next.covers(@dish.time) { return :tracking(next.id) }
  if @dish.direction == next.plan.first().direction { :waiting(next.id) } else { :slewing(next.id) }
}

fn Mount.is_free_to_park(self) -> Bool {
  park = @park else return false
  next = @schedule.bookings.first() else return true
  parking.has_time_to_park(@schedule.speeds, @dish, park, next.plan.first())
}
