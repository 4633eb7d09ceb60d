part of transcription

// However the signs are reordered, their cells are the same ones.
proof fn reordering_keeps_cells(house: HouseTable, written: [Sign], reordered: [Sign]) {
  require is_permutation(reordered, written)
  claim every cell: Cell {
    reordered.flat_map(sign => cells_of(house, sign)).count_of(cell)
      == count_in(house, written, cell)
  } by {
    counts_add_up(house, reordered, cell)
  }

  claim if any sign in written { sign.cells is none } {
    reordered.flat_map(sign => cells_of(house, sign)).has(house.fault_mark)
  }
}

proof fn counts_add_up(house: HouseTable, all: [Sign], cell: Cell) {
  claim all.flat_map(sign => cells_of(house, sign)).count_of(cell) == count_in(house, all, cell)
}
