// The children that have been handed out, and are waiting for their ratings.

must only panic explicitly

import sorted { SortedMap }

import ./gallery { Rating, RatingError }
import ./history { Origin }

// Children are numbered from 0, in the order in which they were handed out. A child's number has
// nothing to do with the id that it gets if it wins.
pub data Child<T: Owned> { number: Int, candidate: T, origin: Origin }

// One entry of a report. A rating of none marks the child as unfit.
pub data Verdict { number: Int, rating: Rating? }

pub type Mistake = never_handed_out | no_longer_waiting | listed_twice | bad_rating(RatingError)

// The first entry of a report or a withdrawal that's wrong.
pub data Refusal { number: Int, mistake: Mistake }

pub Refusal is Shown {
  fn text(self) -> Text {
    match @mistake {
      :never_handed_out => "child {@number} was never handed out"
      :no_longer_waiting => "child {@number} is no longer waiting"
      :listed_twice => "child {@number} is listed twice"
      :bad_rating(error) => "child {@number} has a faulty rating: {error}"
    }
  }
}

// A child, and the position of the variation that bred it.
internal data Held<T: Owned> { child: Child<T>, variation: Int }

// Where one variation's handed-out children are.
internal data Tally { waiting: Int = 0, withdrawn: Int = 0 }

pub type Waiting<T: Owned> {
  // Unlike a Map, this keeps its order and gives memory back as children leave.
  held: SortedMap<Int, Held<T>> = SortedMap.new(),
  next_number: Int = 0,
  tallies: List<Tally>,
}

internal fn Waiting.new(variations: Size) -> Waiting<T> {
  Waiting { tallies: List.filled(variations, Tally {}) }
}

// Returns how many children are waiting.
pub fn Waiting.count(self) -> Int { @held.size }

// Returns the child with this number, or none if it isn't waiting.
pub fn Waiting.get(self, number: Int) -> read Child<T>? { (try @held.get(number)).child }

// Goes through the waiting children in order of number, without copying them.
pub fn Waiting.children(self) -> Children<T> { Children { rest: @held.iter() } }

pub type Children<T: Owned> { rest: sorted.Iter<Int, Held<T>> }

pub Children<T> is Iterator {
  fn next(edit self) -> read Child<T>? { (try @rest.next()).value.child }
}

internal fn Waiting.tally(self, variation: Int) -> Tally {
  proved require 0 <= variation < @tallies.size

  @tallies[variation]
}

// Returns the child's number.
internal fn Waiting.add(edit self, take candidate: T, take origin: Origin, variation: Int) -> Int {
  proved require 0 <= variation < @tallies.size

  number = @next_number
  _ = @held.put(number, Held { child: Child { number, candidate, origin }, variation })
  @next_number += 1
  @tallies[variation].waiting += 1
  number
}

// Checks the next number of a report or a withdrawal, and adds it to those that have been listed.
internal fn Waiting.check_off(self, number: Int, edit listed: Set<Int>) fails Refusal {
  if not 0 <= number < @next_number { fail Refusal { number, mistake: :never_handed_out } }
  if not @held.has(number) { fail Refusal { number, mistake: :no_longer_waiting } }
  if not listed.add(number) { fail Refusal { number, mistake: :listed_twice } }
}

// Gives up a child that has been reported or withdrawn.
internal fn Waiting.release(edit self, number: Int) -> Held<T> {
  held = @held.remove(number) else panic("only a waiting child is released")
  @tallies[held.variation].waiting -= 1
  held
}

internal fn Waiting.withdraw(edit self, numbers: [Int]) fails Refusal {
  var listed = Set<Int>()
  for number in numbers { @check_off(number, edit listed) }
  for number in numbers {
    variation = @release(number).variation
    @tallies[variation].withdrawn += 1
  }
}
