// Why what's true of a digest of the first copies is true of all the events.
part of digests

spec fn first_copies(events: [Event]) -> [Event] {
  last = events.last() else return []
  before = first_copies(events[..events.size - 1])
  if before.any(event => event.id == last.id) { before } else { before + [last] }
}
