// Answers a total in constant time, without searching for its chain.
//
// Boundaries that are joined by reports form a group. Each has a level, which is its running total
// measured from a zero that the group shares. The total between two boundaries of one group is then
// the difference of their levels.
import ./limits { worn_out }
import ./network { Reached }

// A boundary that no report mentions is alone, and isn't stored.
pub type Group = alone(Int) | numbered(Int)

// The limit leaves room in an i128 to add up several levels. Moving an island takes the furthest
// level no more than 2^63 further for each boundary that's moved.
pub type Level = i128 where -(1 << 124) <= it <= 1 << 124

pub data Mark { number: Int, level: Level }

pub type Groups { pub readonly marks: Map<Int, Mark>, last_number: Int }
  claim every _, mark in @marks { mark.number <= @last_number }

pub fn Groups.new() -> Groups {
  claim result.marks.is_empty()

  Groups { marks: Map(), last_number: 0 }
}

pub fn Groups.group(self, boundary: Int) -> Group {
  if @marks.get(boundary) is some(mark) { :numbered(mark.number) } else { :alone(boundary) }
}

pub fn Groups.level(self, boundary: Int) -> Level { @marks.get(boundary)?.level else 0 }

// Returns the total from one boundary to another, if they're in the same group.
pub fn Groups.total(self, from: Int, to: Int) -> i128? {
  if @group(from) == @group(to) { @level(to) - @level(from) } else { none }
}

// Returns the boundaries that are stored, in order.
pub fn Groups.boundaries(self) -> List<Int> {
  claim every boundary: Int { result.has(boundary) == @marks.has(boundary) }
  claim every later in 0..result.size {
    every earlier in 0..later { result[earlier] < result[later] }
  }

  @marks.keys().sorted()
}

// Returns all of a boundary's group, in no particular order.
pub fn Groups.members(self, boundary: Int) -> List<Int> {
  claim every other: Int { result.has(other) == @are_together(other, boundary) }

  own = @marks.get(boundary) else return [boundary]
  @marks.filter_map((other, mark) => if mark.number == own.number { other } else { none })
}

// Moves an island into the group of a boundary outside it. The island's levels all shift by the
// same amount, so that the total from the boundary inside it to the one outside is the given one.
pub fn Groups.join(edit self, island: Reached, inside: Int, outside: Int, total: Level) {
  proved require not island.has(outside)
  spec before = old self
  claim every boundary: Int {
    @level(boundary)
      == before.level(boundary)
        + if island.has(boundary) {
          before.level(outside) - total - before.level(inside)
        } else {
          0
        }
  }

  claim every boundary, _ in island { @group(boundary) == @group(outside) }
  claim every a: Int {
    every b: Int {
      island.has(a) or island.has(b) or @are_together(a, b) == before.are_together(a, b)
    }
  }

  shift = @level(outside) - total - @level(inside)
  number = @number_for(outside)
  move(edit @marks, island, number, shift)
}

// Returns the number of a boundary's group, which gets one if the boundary was alone.
fn Groups.number_for(edit self, boundary: Int) -> Int {
  if @marks.get(boundary) is some(mark) { return mark.number }
  @last_number = @last_number.checked_add(1) else worn_out()
  @marks[boundary] = Mark { number: @last_number, level: 0 }
  @last_number
}

// Makes an island a group of its own.
pub fn Groups.split_off(edit self, island: Reached) {
  spec before = old self
  claim every boundary: Int { @level(boundary) == before.level(boundary) }
  claim every a: Int {
    every b: Int {
      @are_together(a, b)
        == if island.has(a) {
          island.has(b)
        } else {
          not island.has(b) and before.are_together(a, b)
        }
    }
  }

  @last_number = @last_number.checked_add(1) else worn_out()
  move(edit @marks, island, @last_number, 0)
}

fn move(edit marks: Map<Int, Mark>, island: Reached, number: Int, shift: i128) {
  require -(1 << 126) <= shift <= 1 << 126
  claim every boundary: Int {
    if island.has(boundary) {
      marks.get(boundary) is some(mark)
        and mark.number == number
        and mark.level == ((old marks).get(boundary)?.level else 0) + shift
    } else {
      marks.get(boundary) == (old marks).get(boundary)
    }
  }

  for boundary, _ in island {
    level = Level.of((marks.get(boundary)?.level else 0) + shift) else worn_out()
    marks[boundary] = Mark { number, level }
  }
}

// Drops a boundary that no report mentions any more.
pub fn Groups.forget(edit self, boundary: Int) {
  spec before = old self
  claim every other: Int { other == boundary or @level(other) == before.level(other) }
  claim every a: Int {
    every b: Int {
      @are_together(a, b)
        == (a == b or (a != boundary and b != boundary and before.are_together(a, b)))
    }
  }

  @marks.swap_remove(boundary)
}

pub spec fn Groups.are_together(self, a: Int, b: Int) -> Bool { @group(a) == @group(b) }
