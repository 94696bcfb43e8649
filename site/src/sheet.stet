// A sheet has the toll that's been written on each bridge so far.

pub type Sheet { pub readonly tolls: List<Int?> }
  // Every toll is from one to the number of bridges.
  claim every written in @tolls {
    if written is some(toll) { 1 <= toll <= @tolls.size }
  }
  // No toll is on two bridges.
  claim every later in 0..@tolls.size {
    every earlier in 0..later { @tolls[later] is none or @tolls[earlier] != @tolls[later] }
  }

pub fn Sheet.new(bridge_count: Size) -> Sheet {
  claim result.tolls.size == bridge_count
  claim every written in result.tolls { written is none }

  Sheet { tolls: List<Int?>.filled(bridge_count, none) }
}

// Writes a toll on a bridge. If the toll is on another bridge, it moves.
pub fn Sheet.write(edit self, bridge: Int, toll: Int) {
  require 0 <= bridge < @tolls.size, 1 <= toll <= @tolls.size
  claim @tolls.size == old @tolls.size and @tolls[bridge] == toll
  claim every other, before in old @tolls {
    if other != bridge {
      @tolls[other] == (if before == toll { none } else { before })
    }
  }

  if @bridge_with(toll) is some(previous) { @tolls[previous] = none }
  @tolls[bridge] = toll
}

pub fn Sheet.erase(edit self, bridge: Int) {
  require 0 <= bridge < @tolls.size
  claim @tolls == (old @tolls).with_item_at(bridge, none)

  @tolls[bridge] = none
}

pub fn Sheet.bridge_with(self, toll: Int) -> Int? { @tolls.find(some(toll)) }

pub fn Sheet.has(self, toll: Int) -> Bool { @tolls.has(some(toll)) }

pub fn Sheet.written_count(self) -> Int { @tolls.count(toll => toll is not none) }
