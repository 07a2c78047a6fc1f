// The record of a pair's recent messages and absences.
import ./chart { Position, Side }
import ./protocol { Message }

const max_events_of_a_kind = 50

// A message that was forwarded, and the position that it led to.
pub data Entry {
  at: Duration,
  side: Side,
  number: Int,
  message: Message,
  crossed: Size,
  is_transition: Bool,
  position: Position,
}

// Returns the line that the message's receiver gets.
pub fn Entry.delivery(self) -> Text { "msg {@number} {@message.seen} {@message.body()}" }

// Returns the line that its sender gets.
pub fn Entry.receipt(self) -> Text {
  if @crossed == 0 { "ok {@number}" } else { "ok {@number} crossed {@crossed}" }
}

pub type Event = passed(Entry) | away(at: Duration, side: Side) | back(at: Duration, side: Side)

// Any other event counts as a remark.
fn Event.is_transition(self) -> Bool { self is :passed(entry) and entry.is_transition }

// The events are Frozen because each change to a pair copies this list.
pub type Exchange { pub readonly events: List<Frozen<Event>> = [], pub readonly omitted: Int = 0 }
  // However long a pair runs, its record has at most 50 transitions and 50 remarks.
  claim @events.count(kept => kept.is_transition()) <= 50
  claim @events.count(kept => not kept.is_transition()) <= 50

pub fn Exchange.new() -> Exchange { Exchange {} }

// Transitions and remarks are limited separately, so that heartbeats can't push out the messages
// that led to a stop.
pub fn Exchange.record(edit self, event: Event) {
  // The event goes last, and the others keep their order. One is dropped only if there were 50 of
  // this kind. It's the oldest of those, and it's counted.
  spec all = old @events + [Frozen.of(event)]
  spec is_full = (old @events).count(kept => kept.is_transition() == event.is_transition()) == 50
  claim if is_full {
    all.find_where(kept => kept.is_transition() == event.is_transition()) is some(oldest)
      and @events == all.without(oldest)
      and @omitted == old @omitted + 1
  } else {
    @events == all and @omitted == old @omitted
  }

  @events.push(Frozen.of(event))
  if @events.count(kept => kept.is_transition() == event.is_transition()) > max_events_of_a_kind {
    oldest = @events.find_where(kept => kept.is_transition() == event.is_transition())
      else panic("an event of this kind was just added")
    _ = @events.remove(oldest)
    @omitted += 1
  }
}
