part of transcription

// However the symbols are reordered, their cells are the same ones.
proof fn reordering_keeps_cells(house: HouseTable, written: [Symbol], reordered: [Symbol]) {
  require is_permutation(reordered, written)
  claim every cell: Cell {
    reordered.flat_map(symbol => cells_of(house, symbol)).count_of(cell)
      == count_in(house, written, cell)
  } by {
    counts_add_up(house, reordered, cell)
  }

  claim if any symbol in written { symbol.cells is none } {
    reordered.flat_map(symbol => cells_of(house, symbol)).has(house.fault_mark)
  }
}

proof fn counts_add_up(house: HouseTable, all: [Symbol], cell: Cell) {
  claim all.flat_map(symbol => cells_of(house, symbol)).count_of(cell) == count_in(house, all, cell)
}
