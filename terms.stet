// The definitions in which witness.stet's claims are written. They're never compiled.

part of witness

internal spec fn Job.machine(self) -> Machine {
  Machine { program: @program, state: @state, inbox: @inbox.items() }
}

internal spec fn Job.credit(self) -> Int { @search.credit() }

// The steps that a call has taken or replayed, and the copying that it has done. A step that uses
// up a byte is a plain one, so `confirm.work` has it already.
spec fn Job.work_since(self, before: Job) -> Int {
  work_done() + (@steps - before.steps) - (before.inbox.items().size - @inbox.items().size)
}

// The verdict of endless or waiting that has been given, unless input may since have released it.
spec fn Job.standing_verdict(self) -> Verdict? {
  lap = try @lap
  if not lap.reads_input { return :endless(describe(lap)) }
  if @inbox.is_empty() { :waiting(describe(lap)) } else { none }
}

// It never halts or faults, whatever it's offered at each step.
pub spec fn Job.never_stops(self) -> Bool {
  every inputs: List<u32> { @state.after_inputs(@program, inputs).stop(@program) is none }
}

// It never comes to a `read`, not even one whose byte it would ignore.
pub spec fn Job.never_reads(self) -> Bool {
  every inputs: List<u32> {
    not @state.after_inputs(@program, inputs).is_reading(@program)
  }
}

// With no more input it never stops, and it uses the same instructions and addresses in each
// period. It would use the same ones if the bits that are set aside held anything else. All the
// other bits have the same values after every period.
pub spec fn Job.is_in(self, found: Loop) -> Bool {
  found.period >= 1
    and forever_in_step(@program, @state, @state.after(@program, found.period))
    and (every other: State {
      if found.covers_differences(@state, other) { forever_in_step(@program, @state, other) }
    })
    and (every laps: Steps {
      found.covers_differences(@state, @state.after(@program, laps.count * found.period))
    })
    and found.is_in_order()
}

// No bit that's set aside is ever any part of a branch or an address.
spec fn Job.sets_aside_no_control(self, found: Loop) -> Bool {
  every cell in 0..@state.cells.size {
    every kept: Bits {
      if found.sets_aside(cell, kept) { not controls(@program, @state, cell, kept + 1) }
    }
  }
}

// It has no input left, and will ask for some within that many steps.
pub spec fn Job.is_starved(self, steps: Int) -> Bool {
  @inbox.is_empty() and reads_within(@program, @state, steps)
}

// The lists go up, and nothing is in two of them.
spec fn Loop.is_in_order(self) -> Bool {
  (every j in 0..@registers_set_aside.size {
    every i in 0..j { @registers_set_aside[i] < @registers_set_aside[j] }
  })
    and (every j in 0..@addresses_set_aside.size {
      every i in 0..j { @addresses_set_aside[i] < @addresses_set_aside[j] }
    })
    and (every j in 0..@set_aside_in_part.size {
      every i in 0..j {
        @set_aside_in_part[i].place.cell() < @set_aside_in_part[j].place.cell()
      }
    })
    and every partly in @set_aside_in_part { not @sets_aside_whole(partly.place.cell()) }
}

spec fn Loop.covers_differences(self, a: State, b: State) -> Bool {
  a.pc == b.pc and a.cells.size == b.cells.size and every cell in 0..a.cells.size {
    a.cells[cell] == b.cells[cell] or any kept: Bits {
      @sets_aside(cell, kept) and same_low_bits(a.cells[cell], b.cells[cell], kept)
    }
  }
}

// Its three lists have just what the lap sets aside.
spec fn Loop.lists(self, lap: Lap) -> Bool {
  every cell in 0..register_count + max_memory_words, kept: Bits {
    @sets_aside(cell, kept)
      == any listed in lap.set_aside { listed.cell == cell and listed.kept == kept }
  }
}

// It sets the cell aside, apart from that many low bits.
spec fn Loop.sets_aside(self, cell: Int, kept: Bits) -> Bool {
  (kept == 0 and @sets_aside_whole(cell))
    or any partly in @set_aside_in_part { partly.place.cell() == cell and partly.kept_bits == kept }
}

spec fn Loop.sets_aside_whole(self, cell: Int) -> Bool {
  (any register in @registers_set_aside { cell == register })
    or any address in @addresses_set_aside { cell == register_count + address }
}

spec fn Place.cell(self) -> Int {
  match self {
    :register(register) => register
    :address(address) => register_count + address
  }
}
