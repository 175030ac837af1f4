// Where each champion came from, including the champions that have since been replaced.

must only panic explicitly

// Champions are numbered from 0, in the order in which they won their cells.
pub type Id = Size

// A seed has no variation and no parents.
pub data Origin { variation: Text? = none, parents: List<Id> = [] }

// What's remembered of a champion.
pub data Ancestor { id: Id, origin: Origin, score: F64, traits: List<F64> }

pub type History { pub readonly entries: List<Ancestor> = [] }
  // Parents come before their children, so nobody is their own ancestor.
  claim every id, entry in @entries {
    entry.id == id and every parent in entry.origin.parents { parent < id }
  }

pub fn History.new() -> History { History {} }

pub fn History.add(edit self, take origin: Origin, score: F64, take traits: List<F64>) -> Id {
  proved require every parent in origin.parents { parent < @entries.size }

  id = @entries.size
  @entries.push(Ancestor { id, origin, score, traits })
  id
}

// Returns a champion's ancestors, each once and oldest first, and then the champion itself.
pub fn History.ancestry(self, id: Id) -> List<Ancestor> {
  proved require id < @entries.size

  claim every entry in result { identical(entry, @entries[entry.id]) }
  claim is_ancestry(result, id)
  claim terminates

  family = @family_of(id)
  spec found = family
  in_order = family.sorted()

  // Sorting keeps the same members, so what's known of the family carries over.
  prove every member in found { in_order.has(member) }
  prove every member in in_order { found.has(member) }
  proof permutation_distinct(found, in_order, member => member)
  prove is_distinct(in_order)
  prove every i in 1..in_order.size { in_order[i - 1] < in_order[i] }
  prove every member in in_order { member <= id }
  prove @is_closed(in_order, in_order.size)
  prove @leads_to(in_order, id)
  line = in_order.map(member => @entries[member])
  prove every i, entry in line {
    entry.id == in_order[i] and identical(entry, @entries[in_order[i]])
  }

  prove every member in in_order {
    any entry in line { entry.id == member }
  }

  line
}

// Returns the ids of a champion and all of its ancestors. This takes time for those alone, however
// long the history is.
fn History.family_of(self, id: Id) -> List<Id> {
  require id < @entries.size

  claim result.has(id) and is_distinct(result) and every member in result { member <= id }
  claim @is_closed(result, result.size) and @leads_to(result, id)

  var family: List<Id> = [id], seen = Set.of([id]), done = 0
  while done < family.size {
    decreases id + 1 - done
    invariant 0 <= done <= family.size
    invariant family.has(id) and is_distinct(family) and every member in family { member <= id }
    invariant every member: Id { seen.has(member) == family.has(member) }
    invariant @is_closed(family, done) and @leads_to(family, id)

    proof pigeonhole_in_range(family, member => member, 0, id + 1)
    child = family[done]
    parents = @entries[child].origin.parents
    for at, parent in parents {
      invariant done < family.size and family[done] == child
      invariant family.has(id) and is_distinct(family) and every member in family { member <= id }
      invariant every member: Id { seen.has(member) == family.has(member) }
      invariant @is_closed(family, done) and @leads_to(family, id)
      invariant every earlier in parents[..at] { family.has(earlier) }

      if seen.add(parent) { family.push(parent) }
    }

    done += 1
  }

  family
}

// Whether a list has a champion and everyone that it descends from, once each and oldest first, and
// nobody else.
pub spec fn is_ancestry(line: [Ancestor], id: Id) -> Bool {
  (any entry in line { entry.id == id })
    and (every i in 1..line.size { line[i - 1].id < line[i].id })
    and (every child in line {
      every parent in child.origin.parents {
        any entry in line { entry.id == parent }
      }
    })
    and every entry in line {
      entry.id == id or any child in line { child.origin.parents.has(entry.id) }
    }
}

spec fn is_distinct(ids: [Id]) -> Bool {
  every j in 0..ids.size {
    every i in 0..j { ids[i] != ids[j] }
  }
}

spec fn History.parents_of(self, id: Id) -> [Id] {
  entry = @entries.get(id) else return []
  entry.origin.parents
}

// Whether a family has the parents of its first `count` members.
spec fn History.is_closed(self, family: [Id], count: Int) -> Bool {
  every i, child in family {
    if i < count {
      every parent in @parents_of(child) { family.has(parent) }
    }
  }
}

// Whether everyone in a family but the champion has a child in it.
spec fn History.leads_to(self, family: [Id], id: Id) -> Bool {
  every member in family {
    member == id or any child in family { @parents_of(child).has(member) }
  }
}
