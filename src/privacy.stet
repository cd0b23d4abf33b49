// Proves that no reply gives away anything about a booked pass's key. Nothing calls this code.
part of owner

// Two mounts that differ only in their keys give the same reply to any request, unless it's a
// cancel that has the right key for one of them, or the disk fails one of them.
pub fn keys_change_no_reply(
  edit a: Mount,
  edit b: Mount,
  edit store: Store?,
  request: Request,
) -> ProofOnly<Bool> fails nothing {
  proved require differ_only_in_keys(a, b)
  proved require not knows_a_key(request, a) and not knows_a_key(request, b)
  claim result

  from_a = answer(edit a, edit store, request) catch _ { return proof_only(true) }
  from_b = answer(edit b, edit store, request) catch _ { return proof_only(true) }

  // A booking is the hard case, since both mounts have to find the same pass in its way.
  prove if request is :book(_, _) { are_alike(from_a, from_b) }
  proof_only(are_alike(from_a, from_b))
}

spec fn differ_only_in_keys(a: Mount, b: Mount) -> Bool {
  a.dish == b.dish
    and a.keyhole == b.keyhole
    and a.park == b.park
    and a.last_id == b.last_id
    and a.schedule.speeds == b.schedule.speeds
    and a.schedule.bookings.size == b.schedule.bookings.size
    and every i, booking in a.schedule.bookings {
      Booking { ..booking, key: b.schedule.bookings[i].key } == b.schedule.bookings[i]
    }
}

spec fn knows_a_key(request: Request, mount: Mount) -> Bool {
  any booking in mount.schedule.bookings { request == :cancel(booking.id, booking.key) }
}

// A new booking's own key is left out, since `answer` claims that it's freshly drawn. Whether a
// booking that the mount accepts can be saved is up to the disk.
spec fn are_alike(a: Reply, b: Reply) -> Bool {
  if a is :rejected(:not_saved) and b is :booked(_, _) { return true }
  if b is :rejected(:not_saved) and a is :booked(_, _) { return true }
  if a is :booked(pass, _) and b is :booked(other, _) { pass == other } else { a == b }
}
