// How much nectar an ant holds, and sets of such amounts.
import json { Json }

// An ant that holds this many drops is fully swollen, and plugs her tunnel.
pub const full = 6

pub type Drops = Int where 1 <= it <= full

pub const amounts: List<Drops> = [1, 2, 3, 4, 5, 6]

type Bits = u8 where it < 64

// A set of amounts serves as a chamber's pencil notes, and as one of a clue's combinations.
pub type DropSet { bits: Bits }
pub DropSet is Json

table bit(drops: Drops) -> Bits {
  1    => 1
  2    => 2
  3    => 4
  4    => 8
  5    => 16
  else => 32
}

pub fn DropSet.has(self, drops: Drops) -> Bool { (@bits & bit(drops)) != 0 }

pub fn DropSet.empty() -> DropSet {
  claim every drops: Drops { not result.has(drops) }

  DropSet { bits: 0 }
}

pub fn DropSet.anything() -> DropSet {
  claim every drops: Drops { result.has(drops) }

  DropSet { bits: 63 }
}

pub fn DropSet.only(drops: Drops) -> DropSet {
  claim every other: Drops { result.has(other) == (other == drops) }

  DropSet { bits: bit(drops) }
}

pub fn DropSet.of(list: [Drops]) -> DropSet {
  claim every drops: Drops { result.has(drops) == list.has(drops) }

  if list.is_empty() { DropSet.empty() } else { DropSet.of(list[1..]).plus(list[0]) }
}

pub fn DropSet.plus(self, drops: Drops) -> DropSet {
  claim every other: Drops { result.has(other) == (@has(other) or other == drops) }

  DropSet { bits: @bits | bit(drops) }
}

pub fn DropSet.minus(self, drops: Drops) -> DropSet {
  claim every other: Drops { result.has(other) == (@has(other) and other != drops) }
  claim if @has(drops) { result.total() == @total() - drops }

  DropSet { bits: @bits & ~bit(drops) }
}

pub fn DropSet.shared_with(self, other: DropSet) -> DropSet {
  claim every drops: Drops { result.has(drops) == (@has(drops) and other.has(drops)) }

  DropSet { bits: @bits & other.bits }
}

pub fn DropSet.is_empty(self) -> Bool {
  claim result == every drops: Drops { not @has(drops) }

  @bits == 0
}

// Returns the set's amount if it has exactly one.
pub fn DropSet.sole(self) -> Drops? {
  claim if result is some(drops) {
    every other: Drops { @has(other) == (other == drops) }
  }

  amounts.first_where(drops => @bits == bit(drops))
}

// Returns the amounts from smallest to largest.
pub fn DropSet.list(self) -> List<Drops> {
  claim every drops: Drops { result.has(drops) == @has(drops) }
  claim every i in 1..result.size { result[i - 1] < result[i] }

  amounts.filter(drops => @has(drops))
}

pub fn DropSet.count(self) -> Int { amounts.count(drops => @has(drops)) }

pub fn DropSet.total(self) -> Int {
  amounts.sum(drops => if @has(drops) { Int(drops) } else { 0 })
}

pub fn every_set() -> List<DropSet> {
  claim every set: DropSet { result.has(set) }

  List.filled_by(64, bits => DropSet { bits: u8(bits) })
}
