// Whose hand is this? What each hand has felt, and which of them is alive. This module knows
// nothing about where things are on the board.
import bytes { Bytes }

pub const touches_to_match = 3

pub table Kind | letter: Str {
  brush        | "B"
  feather      | "F"
  ice          | "I"
}

// The thumb is 1, and the little finger is 5.
pub type Finger = Int where 1 <= it <= 5

pub data Touch { kind: Kind, finger: Finger }

pub fn Touch.code(self) -> Text { "{@kind.letter}{@finger}" }

// A hand's last touches, oldest first.
pub type Memory = List<Touch> where it.size <= touches_to_match

// A touch, and the hand that it lands on.
pub data Contact { hand: Size, touch: Touch }

// A hand is known by its position in `memories`.
pub type Body { pub readonly memories: List<Memory>, pub readonly living: Size }
  // Exactly one hand is alive: there's one `living`, and it's always a real hand.
  claim @living < @memories.size

pub Body is Bytes

// The first hand starts out alive.
pub fn Body.new(take memories: List<Memory>) -> Body {
  require not memories.is_empty()

  Body { memories, living: 0 }
}

pub fn Body.is_alive(self, hand: Size) -> Bool { hand == @living }

// Returns the rubber hands that have shared the living hand's last three touches.
pub fn Body.matching_hands(self) -> List<Size> {
  claim every hand in result { is_match(@memories, @living, hand) }
  claim every hand in 0..@memories.size {
    if is_match(@memories, @living, hand) { result.has(hand) }
  }

  claim every at in 1..result.size { result[at - 1] < result[at] }

  mine = @memories[@living]
  var matching = List<Size>()
  for hand, memory in @memories {
    if hand != @living and mine.size == touches_to_match and memory == mine { matching.push(hand) }
  }

  matching
}

// Takes in the touches of one instant. Ownership is decided only after all of them, so two hands
// that are stroked together tie, whichever is listed first.
pub fn Body.feel(edit self, contacts: [Contact]) {
  require contacts.all(contact => contact.hand < @memories.size)
  claim has_felt(old self, contacts, self)

  // Ownership never bounces back, or runs on to a third hand, without a new touch.
  claim if @living != old @living {
    every hand in 0..@memories.size { not is_match(@memories, @living, hand) }
  }

  for at, contact in contacts {
    invariant @memories == after_contacts(old @memories, contacts[..at])

    earlier = @memories[contact.hand].last_items(touches_to_match - 1)
    @memories[contact.hand] = earlier + [contact.touch]
  }

  [heir] = @matching_hands() else return
  @memories[@living] = []
  @living = heir
}

// The whole rule for one instant's touches.
pub spec fn has_felt(before: Body, contacts: [Contact], after: Body) -> Bool {
  felt = after_contacts(before.memories, contacts)

  // Ownership moves only to a hand that alone matches, and it always does so.
  moves_only_to_a_match =
    after.living == before.living or is_only_match(felt, before.living, after.living)
  always_moves = every hand in 0..felt.size {
    if is_only_match(felt, before.living, hand) { after.living == hand }
  }

  // A hand that goes limp forgets, and every other keeps the last three touches that it felt.
  remembers = after.memories.size == felt.size and every hand, memory in after.memories {
    if hand == before.living and hand != after.living {
      memory.is_empty()
    } else {
      memory == felt[hand]
    }
  }

  moves_only_to_a_match and always_moves and remembers
}

// Each hand's last three touches, once it has felt its share of `contacts`.
pub spec fn after_contacts(memories: [Memory], contacts: [Contact]) -> [Memory] {
  claim result.size == memories.size

  last = contacts.last() else return memories
  before = after_contacts(memories, contacts[..contacts.size - 1])
  if last.hand >= before.size { return before }
  before[..last.hand] + [(before[last.hand] + [last.touch]).last_items(3)] + before[last.hand + 1..]
}

// The spec's rule: another hand matches the last three touches in both kind and finger.
pub spec fn is_match(memories: [Memory], living: Int, other: Int) -> Bool {
  0 <= living < memories.size
    and 0 <= other < memories.size
    and other != living
    and memories[living].size == 3
    and memories[other].size == 3
    and every at in 0..3 {
      memories[other][at].kind == memories[living][at].kind
        and memories[other][at].finger == memories[living][at].finger
    }
}

pub spec fn is_only_match(memories: [Memory], living: Int, heir: Int) -> Bool {
  is_match(memories, living, heir)
    and every other in 0..memories.size { other == heir or not is_match(memories, living, other) }
}

// Reads touches such as "B1 F2", or returns none if they aren't a hand's memory.
pub fn parse_memory(text: Str) -> Memory? {
  var touches = List<Touch>()
  for word in text.words() {
    kind = try Kind.all.first_where(each_kind => word.starts_with(each_kind.letter))
    finger = try Finger.of(try word.trim_prefix(kind.letter).to_int())
    touches.push(Touch { kind, finger })
  }

  Memory.of(touches)
}
