// Checks a search against a plain list of its winners, after each of the calls that a user can
// make. The model doesn't draw random numbers. It's told which children were bred, and checks that
// each could have been.
import random { Rng }

import elites {
  Ancestor, Axis, Favoring, Grid, Id, Mistake, NotAMerge, Origin, Outcome, Rating, Refusal, Search,
  SearchError, Variation, Verdict,
}

// A candidate says how it was really made, and has a tag that tells it from any other.
data Tagged { tag: u64, variation: Text? = none, parents: List<u64> = [] }

fn mutate(parent: Tagged, edit rng: Rng, name: Text) -> Tagged {
  Tagged { tag: rng.next(), variation: name, parents: [parent.tag] }
}

fn cross(first: Tagged, second: Tagged, edit rng: Rng) -> Tagged {
  Tagged { tag: rng.next(), variation: "cross", parents: [first.tag, second.tag] }
}

const names: List<Text> = ["nudge", "cross", "shove"]

fn variations() -> List<Variation<Tagged>> {
  [
    Variation.mutation("nudge", mutate(_, _, "nudge")),
    Variation.crossover("cross", cross),
    Variation.mutation("shove", mutate(_, _, "shove")),
  ]
}

// There are few scores, so that they often tie.
table Score | value: F64 {
  lowest    | -F64.infinity()
  costly    | -7.5
  cheap     | -1.0
  zero      | 0.0
  barely    | 1e-300
  good      | 3.0
  highest   | F64.infinity()
}

// A trait. The grid starts out going from 0 to 4, so the first and last of these are off it.
type Place = Int where -1 <= it <= 5

// The grid starts with five edges, so the first and last of these name none of them.
type EdgePosition = Int where -1 <= it <= 5

// The first of these is never handed out, and the others soon are.
type ChildNumber = Int where -1 <= it <= 5

// A merge is to this many even ranges. The grid starts with four, so three is never a merge.
type Ranges = Int where 1 <= it <= 4

data Mark { score: Score, place: Place }

// Most generated entries name a waiting child by its rank among them, so that a list of several
// is often accepted. The others give a plain number, which is often wrong.
type Pick = oldest(u8) | newest(u8) | number(ChildNumber)
type Answer = marked(Mark?) | nan_score | two_traits
data Entry { pick: Pick, answer: Answer }
type BatchSize = Int where 0 <= it <= 12

// An edge goes to a place, halfway to the next one, or nowhere in particular.
type Target = at(Place) | above(Place) | lowest | highest | nan

// A mark of none is an unfit candidate. A run breeds a child for each of its marks, and a failed
// one goes on to breed one more, which can't be rated.
type Step =
  | seed(Mark?)
  | run(List<Mark?>)
  | failed_run(List<Mark?>)
  | merge(Ranges)
  | merge_across(u8)
  | move(EdgePosition, Target)
  | hand_out(BatchSize)
  | report(List<Entry>)
  | withdraw(List<Pick>)

data GaveUp {}

fn even_edges(ranges: Ranges) -> List<F64> { Axis.even("place", 0.0, 4.0, ranges).edges }

fn grid_of(edges: [F64]) -> Grid { Grid.new([Axis.new("place", edges)]) }

fn value_of(target: Target) -> F64 {
  match target {
    :at(place) => F64(place)
    :above(place) => F64(place) + 0.5
    :lowest => -F64.infinity()
    :highest => F64.infinity()
    :nan => F64.nan()
  }
}

fn rating_of(mark: Mark?) -> Rating? {
  mark.map(it => Rating { score: it.score.value, traits: [F64(it.place)] })
}

fn rating_for(answer: Answer) -> Rating? {
  match answer {
    :nan_score => Rating { score: F64.nan(), traits: [1.0] }
    :two_traits => Rating { score: 1.0, traits: [1.0, 1.0] }
    :marked(mark) => rating_of(mark)
  }
}

type Fate = waiting | reported | withdrawn

// It notes how many tries all of the variations had had when it was handed out.
data HandedOut {
  candidate: Tagged,
  tries_before: Int,
  most_waiting: Int = 0,
  fate: Fate = :waiting,
}

// The counts are of what happened while its child waited, and a run's child doesn't wait.
data Try { variation: Text, outcome: Outcome, most_waiting: Int = 0, tries_meanwhile: Int = 0 }

// A winner that was no champion when an edge moved is retired, since a move brings nobody back.
data Winner { candidate: Tagged, mark: Mark, is_retired: Bool = false }

// A winner's position is its id, and it stays in the list after it has been replaced. Likewise a
// handed-out child's position is its number.
type Model {
  edges: List<F64> = [0.0, 1.0, 2.0, 3.0, 4.0],
  winners: List<Winner> = [],
  tries: List<Try> = [],
  handed_out: List<HandedOut> = [],
}

fn Model.ranges(self) -> Int { @edges.size - 1 }

fn range_among(edges: [F64], place: Place) -> Int? {
  if F64(place) == edges.last() { return edges.size - 2 }
  for range in 0..edges.size - 1 {
    if edges[range] <= F64(place) < edges[range + 1] { return range }
  }

  none
}

fn Model.range_of(self, place: Place) -> Int? { range_among(@edges, place) }

// A champion is the oldest of the best winners in its range.
fn Model.champion_of(self, range: Int) -> Id? {
  var best: Id? = none
  for id, winner in @winners {
    if winner.is_retired or @range_of(winner.mark.place) != range { continue }
    if best is some(held) and @winners[held].mark.score.value >= winner.mark.score.value {
      continue
    }

    best = id
  }

  best
}

fn Model.champions(self) -> List<Id> {
  List.filled_by(@ranges(), range => range).filter_map(range => @champion_of(range))
}

fn Model.offer(edit self, candidate: Tagged, given: Mark?) -> Outcome {
  mark = given else return :unfit
  rival = @champion_of(@range_of(mark.place) else return :off_grid)
  if rival is some(id) and @winners[id].mark.score.value >= mark.score.value { return :no_better }
  @winners.push(Winner { candidate, mark })
  if rival is none { :discovered } else { :improved }
}

fn Model.id_of(self, tag: u64) -> Id {
  @winners.find_where(it => it.candidate.tag == tag) else panic("only winners breed")
}

fn Model.family_of(self, id: Id) -> Set<Id> {
  var family = Set.of([id])
  for older in reverse 0..=id {
    if not family.has(older) { continue }
    for tag in @winners[older].candidate.parents { family.add(@id_of(tag)) }
  }

  family
}

fn Model.ancestry(self, id: Id) -> List<Ancestor> {
  @family_of(id).keys().sorted().map(member => {
    Winner { candidate, mark, .. } = @winners[member]
    parents = candidate.parents.map(tag => @id_of(tag))
    origin = Origin { variation: candidate.variation, parents }
    Ancestor { id: member, origin, score: mark.score.value, traits: [F64(mark.place)] }
  })
}

fn Model.tries_of(self, name: Str) -> List<Try> { @tries.filter(it => it.variation == name) }

fn Model.waiting(self) -> List<Int> {
  List.filled_by(@handed_out.size, it => it).filter(it => @handed_out[it].fate == :waiting)
}

fn Model.numbers_of(self, picks: [Pick]) -> List<Int> {
  var left = @waiting(), numbers = List<Int>()
  for pick in picks {
    numbers.push(match pick {
      :number(number) => number
      :oldest(skip) if not left.is_empty() => left.remove(Int(skip) % left.size)
      :newest(skip) if not left.is_empty() => left.remove(left.size - 1 - Int(skip) % left.size)
      else => @handed_out.size
    })
  }

  numbers
}

// A withdrawal has no answers.
fn Model.refusal(self, numbers: [Int], answers: [Answer]) -> Refusal? {
  for i, number in numbers {
    child = @handed_out.get(number) else return Refusal { number, mistake: :never_handed_out }
    if child.fate != :waiting { return Refusal { number, mistake: :no_longer_waiting } }
    if numbers[..i].has(number) { return Refusal { number, mistake: :listed_twice } }
    mistake: Mistake = match answers.get(i) {
      some(:nan_score) => :bad_rating(:nan_score)
      some(:two_traits) => :bad_rating(:wrong_trait_count(2))
      else => continue
    }

    return Refusal { number, mistake }
  }

  none
}

fn Model.count_of(self, name: Str, fate: Fate) -> Int {
  @handed_out.count(it => it.candidate.variation == name and it.fate == fate)
}

// The tries that first fill the memory count alike, with one imagined win before them. Each later
// one takes its share from all that came before. For a child that has been in a large batch, the
// memory is stretched by its variation's tries in the meantime.
fn win_rate(tries: [Try], memory: Int) -> F64 {
  var rate = 1.0
  for earlier, it in tries {
    reward = if it.outcome is :discovered | :improved { 1.0 } else { 0.0 }
    longest = if it.most_waiting > memory { memory + it.tries_meanwhile } else { memory }
    parts = min(longest, earlier + 2)
    rate = (rate * F64(parts - 1) + reward) / F64(parts)
  }

  rate
}

fn expect_same_map(search: Search<Tagged>, model: Model) {
  gallery = search.gallery
  champions = model.champions()
  expect gallery.grid.axes[0].edges == model.edges
  expect gallery.champions.size == champions.size
  expect gallery.coverage() == F64(champions.size) / F64(model.ranges())
  expect gallery.best()?.score == model.winners.map(it => it.mark.score.value).max_by(it => it)
  for id in champions {
    Winner { candidate, mark, .. } = model.winners[id]
    cell: List<Int> = [model.range_of(mark.place) else panic("a champion is on the grid")]
    champion = gallery.champions[cell]
    expect champion.id == id and champion.candidate == candidate
    expect champion.score == mark.score.value and champion.traits == [F64(mark.place)]
    expect gallery.champion_for(champion.traits)?.id == id
    expect gallery.ancestry(cell) == model.ancestry(id)
  }
}

fn expect_same_waiting(search: Search<Tagged>, model: Model) {
  expect search.waiting.children().map(child => child.number) == model.waiting()
  expect search.waiting.count() == model.waiting().size
  for number, expected in model.handed_out {
    expect (search.waiting.get(number) is not none) == (expected.fate == :waiting)
  }

  for child in search.waiting.children() {
    candidate = model.handed_out[child.number].candidate
    parents = candidate.parents.map(tag => model.id_of(tag))
    expect child.candidate == candidate and search.waiting.get(child.number) == child
    expect child.origin == Origin { variation: candidate.variation, parents }
  }
}

fn expect_same_standings(search: Search<Tagged>, model: Model, favoring: Favoring) {
  standings = search.standings()
  expect standings.map(it => it.name) == names
  rates = names.map(name => win_rate(model.tries_of(name), favoring.memory))
  total = rates[0] + rates[1] + rates[2]
  for i, standing in standings {
    outcomes = model.tries_of(standing.name).map(it => it.outcome)
    expect standing.payoff.tries == outcomes.size
    expect standing.payoff.wins == outcomes.count(it => it is :discovered | :improved)
    expect standing.payoff.off_grid == outcomes.count(it => it is :off_grid)
    expect standing.payoff.unfit == outcomes.count(it => it is :unfit)
    expect standing.waiting == model.count_of(standing.name, :waiting)
    expect standing.withdrawn == model.count_of(standing.name, :withdrawn)
    expect (standing.payoff.recent_win_rate - rates[i]).abs() < 1e-12
    earned = if total == 0.0 { 1.0 / 3.0 } else { rates[i] / total }
    chance = favoring.exploration / 3.0 + (1.0 - favoring.exploration) * earned
    expect (standing.chance - chance).abs() < 1e-9
  }
}

fn run_both(
  edit search: Search<Tagged>,
  edit model: Model,
  edit rng: Rng,
  marks: [Mark?],
  gives_up: Bool,
) {
  var children = List<Tagged>()
  ending = {
    search.run(if gives_up { marks.size + 5 } else { marks.size }, edit rng, child => {
      if children.size == marks.size { fail GaveUp {} }
      children.push(child)
      rating_of(marks[children.size - 1])
    })

    "finished"
  } catch e {
    match e {
      GaveUp(_) => "gave up"
      SearchError(:no_champions) => "no champions"
      else => "another failure"
    }
  }

  if model.winners.is_empty() {
    expect ending == "no champions" and children.is_empty()
    return
  }

  expect ending == if gives_up { "gave up" } else { "finished" }
  expect children.size == marks.size
  for i, child in children {
    expect child.parents.all(tag => model.champions().has(model.id_of(tag)))
    name = child.variation else panic("a child has a variation")
    outcome = model.offer(child, marks[i])
    model.tries.push(Try { variation: name, outcome })
  }
}

fn merge_both(edit search: Search<Tagged>, edit model: Model, edges: [F64]) {
  has_same_ends = edges.first() == model.edges.first() and edges.last() == model.edges.last()
  if has_same_ends and edges.all(edge => model.edges.has(edge)) {
    search.merge_cells(grid_of(edges))
    model.edges = edges
  } else {
    expect search.merge_cells(grid_of(edges)) fails NotAMerge {}
  }
}

fn move_both(edit search: Search<Tagged>, edit model: Model, position: Int, value: F64) {
  if not 0 <= position < model.edges.size {
    expect search.move_edge("place", position, value) fails :no_such_edge(position)
    return
  }

  var edges = model.edges
  edges[position] = value
  if not every i in 1..edges.size { edges[i - 1] < edges[i] } {
    expect search.move_edge("place", position, value) fails :bad_value(_)
    return
  }

  champions = model.champions()
  ranges = Map.of(champions, id => (id, range_among(edges, model.winners[id].mark.place)))
  search.move_edge("place", position, value) catch e {
    expect match e {
      :champion_off_grid(id) => ranges[id] is none
      :champions_share_cell(a, b) => a != b and ranges[a] is not none and ranges[a] == ranges[b]
      else => false
    }

    return
  }

  for id in 0..model.winners.size { model.winners[id].is_retired = not champions.has(id) }
  model.edges = edges
  expect model.champions().sorted() == champions.sorted()
}

fn hand_out_both(edit search: Search<Tagged>, edit model: Model, edit rng: Rng, children: Size) {
  if model.winners.is_empty() {
    expect search.hand_out(children, edit rng) fails :no_champions
    return
  }

  numbers = search.hand_out(children, edit rng)
  expect numbers == List.filled_by(children, i => model.handed_out.size + i)
  for number in numbers {
    child = search.waiting.get(number) else panic("a new child is waiting")
    expect child.candidate.parents.all(tag => model.champions().has(model.id_of(tag)))
    model.handed_out.push(HandedOut { candidate: child.candidate, tries_before: model.tries.size })
  }

  waiting = model.waiting()
  for number in waiting {
    edit child = model.handed_out[number]
    child.most_waiting = max(child.most_waiting, waiting.size)
  }
}

fn report_both(edit search: Search<Tagged>, edit model: Model, entries: [Entry]) {
  numbers = model.numbers_of(entries.map(it => it.pick))
  answers = entries.map(it => it.answer)
  verdicts = List.filled_by(entries.size, i => Verdict {
    number: numbers[i],
    rating: rating_for(answers[i]),
  })

  refusal = model.refusal(numbers, answers)
  outcomes = search.report(verdicts) catch e {
    expect refusal == e
    return
  }

  expect refusal is none and outcomes.size == entries.size
  for number in 0..model.handed_out.size {
    i = numbers.find(number) else continue
    HandedOut { candidate, tries_before, most_waiting, .. } = copy model.handed_out[number]
    :marked(mark) = answers[i] else panic("a faulty rating is refused")
    expect outcomes[i] == model.offer(candidate, mark)
    variation = candidate.variation else panic("a child has a variation")
    tries_meanwhile = model.tries[tries_before..].count(it => it.variation == variation)
    model.tries.push(Try { variation, outcome: outcomes[i], most_waiting, tries_meanwhile })
    model.handed_out[number].fate = :reported
  }
}

fn withdraw_both(edit search: Search<Tagged>, edit model: Model, picks: [Pick]) {
  numbers = model.numbers_of(picks)
  refusal = model.refusal(numbers, [])
  search.withdraw(numbers) catch e {
    expect refusal == e
    return
  }

  expect refusal is none
  for number in numbers { model.handed_out[number].fate = :withdrawn }
}

fn follow(steps: [Step], favoring: Favoring, seed: Int) {
  var search = Search<Tagged>.new(grid_of(even_edges(4)), variations(), favoring), model = Model {}
  var rng = random.new(seed)
  for step in steps {
    match step {
      :seed(mark) => {
        candidate = Tagged { tag: rng.next() }
        expect search.seed(candidate, _ => rating_of(mark)) == model.offer(candidate, mark)
      }
      :run(marks) => run_both(edit search, edit model, edit rng, marks, false)
      :failed_run(marks) => run_both(edit search, edit model, edit rng, marks, true)
      :merge(ranges) => merge_both(edit search, edit model, even_edges(ranges))
      :merge_across(pick) => {
        var edges = copy model.edges
        if edges.size > 2 { _ = edges.remove(1 + Int(pick) % (edges.size - 2)) }
        merge_both(edit search, edit model, edges)
      }
      :move(position, target) => move_both(edit search, edit model, position, value_of(target))
      :hand_out(children) => hand_out_both(edit search, edit model, edit rng, children)
      :report(entries) => report_both(edit search, edit model, entries)
      :withdraw(picks) => withdraw_both(edit search, edit model, picks)
    }

    expect_same_map(search, model)
    expect_same_waiting(search, model)
    expect_same_standings(search, model, favoring)
  }
}

test "a search agrees with a plain list of its winners" (
  steps: List<Step>,
  favoring: Favoring,
  seed: Int,
) {
  follow(steps, favoring, seed)
}

// Generated steps are few, and may all come before the first seed. These have every score in every
// place, as a seed and as a child, on each grid.
test "a long search agrees with a plain list of its winners" {
  seed = each(0..4)
  var marks: List<Mark?> = [none, none], rng = random.new(seed)
  for score in Score.all {
    for place in -1..=5 { marks.push(Mark { score, place }) }
  }

  rng.shuffle(edit marks)
  seeds = marks.map(mark => Step.seed(mark))
  var steps: List<Step> = [:run([]), :seed(Mark { score: :lowest, place: 1 })]
  steps += each(seeds[..0], seeds)
  steps += [:run(marks[..15]), :merge(3), :failed_run(marks[15..30]), :merge(2), :merge(4)]
  steps += [:run(marks[30..]), :merge(1), :run(marks)]
  follow(steps + seeds, Favoring { memory: each(1, 5, 1000), exploration: 0.4 }, seed)
}

// With these, a generated step always has champions, and children waiting from several batches.
test "a search with children waiting agrees with a plain list" (steps: List<Step>, seed: Int) {
  start: List<Step> = [
    :seed(Mark { score: :costly, place: 1 }),
    :hand_out(8),
    :seed(Mark { score: :cheap, place: 3 }),
    :hand_out(12),
  ]

  follow(start + steps, Favoring { memory: 3 }, seed)
}

fn any_mark(edit rng: Rng) -> Mark? {
  if rng.below(8) == 0 { return none }
  Mark { score: Score.all[rng.below(Score.all.size)], place: rng.below(7) - 1 }
}

// Each entry gives a usable rating for a different child, so long as enough are waiting.
fn any_entries(count: Size, edit rng: Rng) -> List<Entry> {
  List.filled_by(count, _ => Entry {
    pick: :oldest(u8(rng.below(256))),
    answer: :marked(any_mark(edit rng)),
  })
}

// Generated reports are often refused. These mostly aren't, and they mix batches that have waited
// through seeds, runs and merges.
test "a long search in batches agrees with a plain list" {
  seed = each(0..12)
  var steps: List<Step> = [:seed(Mark { score: :lowest, place: 1 })], rng = random.new(seed)
  for round in 0..12 {
    steps += [:hand_out(12), :seed(any_mark(edit rng)), :run([any_mark(edit rng)])]
    if round % 4 == 2 {
      steps.push(:merge(if round == 2 { 2 } else { 1 }))
    }

    entries = any_entries(8, edit rng)
    steps += [:report(entries + [Entry { pick: :newest(0), answer: :nan_score }]), :report(entries)]
    steps.push(:withdraw([:newest(3), :oldest(1)]))
  }

  follow(steps, Favoring { memory: each(1, 5, 1000), exploration: 0.4 }, seed)
}

// The number that are waiting goes above the memory and back below it, again and again.
test "a search whose batches are only sometimes large agrees with a plain list" {
  seed = each(0..12)
  var steps: List<Step> = [:seed(Mark { score: :lowest, place: 1 })], rng = random.new(seed)
  for _ in 0..20 {
    children = rng.below(9)
    entries = any_entries(children, edit rng)
    steps += [:hand_out(children), :run([any_mark(edit rng)]), :report(entries)]
    steps.push(if rng.chance(0.5) { :hand_out(1) } else { :withdraw([:newest(0)]) })
  }

  follow(steps, Favoring { memory: 6 }, seed)
}

// Generated moves are few, and often refused. These try every edge with every target, in a shuffled
// order, while the grid fills up and children wait.
test "a long search whose edges move agrees with a plain list" {
  seed = each(0..12)
  var targets: List<Target> = [:lowest, :highest, :nan], moves = List<Step>()
  for place in -1..=5 { targets += [:at(place), :above(place)] }
  for position in -1..=5 { moves += targets.map(target => Step.move(position, target)) }
  var steps: List<Step> = [:seed(Mark { score: :lowest, place: 1 })], rng = random.new(seed)
  for round in 0..4 {
    rng.shuffle(edit moves)
    steps += [:hand_out(2), :run([any_mark(edit rng)])]
    steps += moves
    steps.push(:report([Entry { pick: :oldest(0), answer: :marked(any_mark(edit rng)) }]))
    steps.push(if round == 2 { :merge_across(u8(seed)) } else { :seed(any_mark(edit rng)) })
  }

  follow(steps, Favoring { memory: 5 }, seed)
}
