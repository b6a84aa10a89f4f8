// Lists, for each cell, the candidates whose steps reach it. A candidate is what's tried at its
// first record: a TypeId for all the arrays of that type, or a Culprit for just its own steps.
//
// Each pair of a cell and one of its candidates has a slot. The slots are numbered from 0 in the
// order of the cells, so a plain list can hold a value for each.
import ../solver { Cell }

pub type Candidates<C: Plain + Key> { first_slots: List<u32> = [0], slots: List<C> = [] }

// It has no cells yet, and room for this many.
pub fn with_room<C: Plain + Key>(cell_count: Size) -> Candidates<C> {
  var empty = Candidates<C> {}
  empty.first_slots.reserve(cell_count)
  empty
}

// Adds the next cell, which has these candidates.
pub fn Candidates.add_cell(edit self, own: [C]) {
  @slots.extend(own)
  @first_slots.push(u32(@slots.size))
}

pub fn Candidates.filter(self, keeps: fn(C) -> Bool) -> Candidates<C> {
  cell_count = @first_slots.size - 1
  var kept = with_room<C>(cell_count)
  for cell in 0..cell_count {
    for candidate in @at(Cell(cell)) {
      if keeps(candidate) { kept.slots.push(candidate) }
    }

    kept.first_slots.push(u32(kept.slots.size))
  }

  kept
}

pub fn Candidates.at(self, cell: Cell) -> [C] { @slots[@first_slots[cell]..@first_slots[cell + 1]] }

pub fn Candidates.slot_count(self) -> Size { @slots.size }

// This is also how many slots the earlier cells have.
pub fn Candidates.first_slot(self, cell: Size) -> Size { @first_slots[cell] }

// It's none if the candidate's steps don't reach the cell.
pub fn Candidates.slot(self, cell: Cell, candidate: C) -> Size? {
  @first_slot(cell) + try @at(cell).find(candidate)
}
