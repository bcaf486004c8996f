// The second machine, on which laps are replayed (confirm.stet) and the job is surveyed
// (survey.stet), while the job itself stays where it is.
//
// Only the dirty cells are ever copied or marked. The others are kept as the job's are.

import ./checkpoint { copy_dirty, copying_work }
import ./index_set { IndexSet }
import ./machine { State }
import ./mark { Mark, steady }
import ./replay { is_confined, is_steady_outside }

// There's a mark for each cell.
pub data Spare { state: State, marks: List<Mark> } where marks.size == state.cells.size

pub fn Spare.new(state: State) -> Spare {
  Spare { state, marks: List.filled(state.cells.size, steady) }
}

// Puts it in that state, which may only differ from its own in the dirty cells.
pub fn Spare.go_to(edit self, state: State, dirty: IndexSet) {
  copy_dirty(dirty, state, edit @state)
}

// The caller has changed a cell. A replay or a survey that's under way mustn't use that one.
pub fn Spare.note_write(edit self, cell: Size, value: u32) {
  require cell < @state.cells.size
  claim @is_after_write(old self, cell, value)

  @state.cells[cell] = value
}

pub fn Spare.clear_marks(edit self, dirty: IndexSet) {
  require dirty.flags.size == @state.cells.size
  claim @state == old @state
  claim if is_steady_outside(dirty, old @marks) { is_blank(@marks) }

  for cell in dirty.members { @marks[cell] = steady }
}

// The claims are written in terms of these definitions, which are never compiled.

// The plain steps that a call has taken, and the copying that it has done.
pub spec fn work_done() -> Int { State.step.calls.size + copying_work() }

pub spec fn is_blank(marks: [Mark]) -> Bool {
  every mark in marks { mark == steady }
}

// Outside the dirty cells, it's like `start`, and every mark is steady.
pub spec fn Spare.is_confined_to(self, start: State, dirty: IndexSet) -> Bool {
  is_confined(dirty, start, @state, @marks)
}

// It's like the earlier one, but for that cell.
pub spec fn Spare.is_after_write(self, before: Spare, cell: Int, value: u32) -> Bool {
  0 <= cell < before.state.cells.size
    and @state == before.state.with_cell(cell, value)
    and @marks == before.marks
}
