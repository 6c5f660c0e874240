// Only these pages move, at both ends and in the middle, so that steps often meet on one.
const moving = [0, 1, 2, 20, 46, 47]

type SomePage = Int where 0 <= it < moving.size
type Step = pop | push_or_remove(SomePage)

// With 48 pages, every fourth gap closes them all. The tickets wrap around between pages 1 and 2.
test "a queue agrees with a plain list" (steps: List<Step>) {
  var queue = PageQueue(48), plain = List.filled_by(48, number => number)
  queue.first_ticket -%= 2
  for edit ticket in queue.tickets { ticket -%= 2 }
  for step in steps {
    match step {
      :pop => expect queue.pop_front() == if plain.is_empty() { none } else { plain.remove(0) }
      :push_or_remove(index) => if plain.find(moving[index]) is some(at) {
        queue.remove(plain.remove(at))
      } else {
        queue.push_back(moving[index])
        plain.push(moving[index])
      }
    }

    expect queue.size == plain.size and queue.slots.size <= plain.size + 3
    var rest = copy queue
    for number in plain { expect rest.pop_front() == number }
    expect rest.is_empty() and rest.pop_front() is none
  }
}
