// The children that have been handed out, and are waiting for their ratings.

must only panic explicitly

import sorted { SortedMap }

import ./gallery { RatingError }
import ./history { Origin }
import ./large_batches { WaitStart }

// Children are numbered from 0, in the order in which they were handed out. A child's number has
// nothing to do with the id that it gets if it wins.
pub data Child<T: Owned> { number: Int, candidate: T, origin: Origin }

pub type Mistake = never_handed_out | no_longer_waiting | listed_twice | bad_rating(RatingError)

// The first entry of a report or a withdrawal that's wrong.
pub data Refusal { number: Int, mistake: Mistake }

pub Refusal is Shown {
  fn text(self) -> Text {
    match @mistake {
      :never_handed_out => "child {@number} was never handed out"
      :no_longer_waiting => "child {@number} is no longer waiting"
      :listed_twice => "child {@number} is listed twice"
      :bad_rating(error) => "child {@number} has a faulty rating: {error}"
    }
  }
}

// A waiting child, with the position of the variation that bred it. The child is boxed because the
// map shifts its entries, and a candidate may hold a large array.
internal data Held<T: Owned> { child: Box<Child<T>>, variation: Int, start: WaitStart }

// Where one variation's handed-out children are.
internal data Tally { waiting: Int = 0, withdrawn: Int = 0 }

pub type Waiting<T: Owned> {
  // Unlike a Map, this keeps its order and gives memory back as children leave.
  held: SortedMap<Int, Held<T>> = SortedMap.new(),
  next_number: Int = 0,
  internal readonly tallies: List<Tally>,
}
  claim @held.is_valid() and @next_number >= 0

  // A waiting child's number has been given out, so no later child gets it.
  claim every entry in @held.entries() {
    0 <= entry.key < @next_number
      and entry.value.child.number == entry.key
      and 0 <= entry.value.variation < @tallies.size
  }

  claim every i, tally in @tallies { tally.waiting == @count_of(i) }

internal fn Waiting.new(variations: Size) -> Waiting<T> {
  Waiting { tallies: List.filled(variations, Tally {}) }
}

// Returns how many children are waiting.
pub fn Waiting.count(self) -> Int { @held.size }

// Returns the child with this number, or none if it isn't waiting.
pub fn Waiting.get(self, number: Int) -> read Child<T>? {
  claim (result is not none) == @has(number)
  claim if result is some(child) { child.number == number }

  (try @held.get(number)).child.value
}

// Goes through the waiting children in order of number, without copying them.
pub fn Waiting.children(self) -> Children<T> { Children { rest: @held.iter() } }

pub type Children<T: Owned> { rest: sorted.Iter<Int, Held<T>> }

pub Children<T> is Iterator {
  fn next(edit self) -> read Child<T>? { (try @rest.next()).value.child.value }
}

// Returns the child's number.
internal fn Waiting.add(
  edit self,
  take candidate: T,
  take origin: Origin,
  variation: Int,
  start: WaitStart,
) -> Int {
  proved require 0 <= variation < @variation_count()

  claim @held_as(result) is some(held)
    and identical(held.child.candidate, old candidate)
    and identical(held.child.origin, old origin)
    and held.variation == variation
    and held.start == start

  number = @next_number
  child = Box.of(Child { number, candidate, origin })
  _ = @held.put(number, Held { child, variation, start })
  @next_number += 1
  tally_at(edit @tallies, variation).waiting += 1
  number
}

// Fails for the first wrong entry of a report or a withdrawal. An entry's number is checked before
// its rating, if it has one.
internal fn Waiting.check_entries<T: Owned, Entry>(
  self,
  entries: [Entry],
  number_of: pure fn(Entry) -> Int,
  fault_in: pure fn(Entry) -> RatingError?,
) fails Refusal {
  spec numbers = entries.map(entry => number_of(entry))

  claim succeeds == (@can_release(numbers) and every entry in entries { fault_in(entry) is none })

  var listed = Set<Int>()
  for at, entry in entries {
    invariant @can_release(numbers[..at]) and every done in entries[..at] { fault_in(done) is none }
    invariant every other: Int { listed.has(other) == numbers[..at].has(other) }

    number = number_of(entry)
    if not 0 <= number < @next_number { fail Refusal { number, mistake: :never_handed_out } }
    if not @held.has(number) { fail Refusal { number, mistake: :no_longer_waiting } }
    if not listed.add(number) { fail Refusal { number, mistake: :listed_twice } }
    if fault_in(entry) is some(error) { fail Refusal { number, mistake: :bad_rating(error) } }
  }
}

// Gives up a child that has been reported or withdrawn.
internal fn Waiting.release(edit self, number: Int) -> Held<T> {
  proved require @has(number)

  held = @held.remove(number) else panic("only a waiting child is released")
  tally_at(edit @tallies, held.variation).waiting -= 1
  held
}

internal fn Waiting.withdraw(edit self, numbers: [Int]) fails Refusal {
  claim succeeds == (old self).can_release(numbers)
  claim if fails { identical(self, old self) }
  claim if succeeds {
    @is_without(old self, numbers) and @withdrawn() == (old self).withdrawn() + numbers.size
  }

  @check_entries(numbers, number => number, _ => none)
  for at, number in numbers {
    invariant @is_without(old self, numbers[..at])
    invariant @withdrawn() == (old self).withdrawn() + at

    variation = @release(number).variation
    tally_at(edit @tallies, variation).withdrawn += 1
  }
}

internal fn tally_at(tallies: [Tally], variation: Int) -> edit Tally {
  tallies.get(variation) else panic("each variation has a tally")
}

// The claims are written in these terms.

pub spec fn Waiting.has(self, number: Int) -> Bool { @held.has(number) }
pub spec fn Waiting.handed_out(self) -> Int { @next_number }
pub spec fn Waiting.withdrawn(self) -> Int { @tallies.sum(it => it.withdrawn) }
internal spec fn Waiting.variation_count(self) -> Int { @tallies.size }
internal spec fn Waiting.held_as(self, number: Int) -> read Held<T>? { @held.get(number) }

// How many of the waiting children came from the variation at this position.
internal spec fn Waiting.count_of(self, variation: Int) -> Int {
  @held.entries().count(entry => entry.value.variation == variation)
}

// Whether each of these children is waiting, and none is listed twice.
pub spec fn Waiting.can_release(self, numbers: [Int]) -> Bool {
  every j, number in numbers {
    @has(number) and every i in 0..j { numbers[i] != number }
  }
}

// Whether these children have stopped waiting, and all of the others are just as they were.
pub spec fn Waiting.is_without(self, earlier: Waiting<T>, numbers: [Int]) -> Bool {
  @handed_out() == earlier.handed_out()
    and @variation_count() == earlier.variation_count()
    and every number: Int {
      if numbers.has(number) {
        not @has(number)
      } else {
        identical(@held_as(number), earlier.held_as(number))
      }
    }
}
