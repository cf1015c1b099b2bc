// Answers a total in constant time, without searching for its chain.
//
// Boundaries that are joined by reports form a group. Each has a level, which is its running total
// measured from a zero that the group shares. The total between two boundaries of one group is then
// the difference of their levels.
import ./network { Reached }

// A boundary that no report mentions is alone, and isn't stored.
pub type Group = alone(Int) | numbered(Int)

pub data Mark { number: Int, level: i128 }

pub type Groups { pub readonly marks: Map<Int, Mark>, last_number: Int }

pub fn Groups.new() -> Groups { Groups { marks: Map(), last_number: 0 } }

pub fn Groups.group(self, boundary: Int) -> Group {
  if @marks.get(boundary) is some(mark) { :numbered(mark.number) } else { :alone(boundary) }
}

fn Groups.level(self, boundary: Int) -> i128 { @marks.get(boundary)?.level else 0 }

// Returns the total from one boundary to another, if they're in the same group.
pub fn Groups.total(self, from: Int, to: Int) -> i128? {
  if @group(from) == @group(to) { @level(to) - @level(from) } else { none }
}

// Returns the boundaries that are stored, in order.
pub fn Groups.boundaries(self) -> List<Int> { @marks.keys().sorted() }

// Returns all of a boundary's group, in no particular order.
pub fn Groups.members(self, boundary: Int) -> List<Int> {
  own = @marks.get(boundary) else return [boundary]
  @marks.filter_map((other, mark) => if mark.number == own.number { other } else { none })
}

// Moves an island into the group of a boundary outside it. The island's levels all shift by the
// same amount, so that the total from the boundary inside it to the one outside is the given one.
pub fn Groups.join(edit self, island: Reached, inside: Int, outside: Int, total: i128) {
  shift = @level(outside) - total - @level(inside)
  number = @number_for(outside)
  for boundary, _ in island {
    @marks[boundary] = Mark { number, level: @level(boundary) + shift }
  }
}

// Returns the number of a boundary's group, which gets one if the boundary was alone.
fn Groups.number_for(edit self, boundary: Int) -> Int {
  if @marks.get(boundary) is some(mark) { return mark.number }
  @last_number += 1
  @marks[boundary] = Mark { number: @last_number, level: 0 }
  @last_number
}

// Makes an island a group of its own.
pub fn Groups.split_off(edit self, island: Reached) {
  @last_number += 1
  for boundary, _ in island {
    @marks[boundary] = Mark { number: @last_number, level: @level(boundary) }
  }
}

// Drops a boundary that no report mentions any more.
pub fn Groups.forget(edit self, boundary: Int) { @marks.swap_remove(boundary) }
