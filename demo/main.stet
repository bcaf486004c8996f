// Three publishing jobs are still running at dawn. Which of them should be killed?

import witness { Job, Loop, Verdict }

// This one is only slow. Its counter is what will end it, so that can't be set aside.
const catalog = """
  page: add r1, r1, 1
        store r1, [0]          ; Pages printed.
        blt r1, 500000, page
        halt
  """

// The index is laid out until its page number settles. But "page 100" is one digit longer than
// "page 99", which changes the layout and moves it back.
const almanac = """
          set r1, 99           ; The page that the contents say the index is on.
  layout: load r2, [0]
          add r2, r2, 1
          store r2, [0]        ; Passes made, for the log.
          set r2, 100          ; The page that it lands on.
          blt r1, 100, landed
          set r2, 99
  landed: beq r1, r2, done
          set r1, r2
          jump layout
  done:   halt
  """

const newsletter = """
  ask: add r2, r2, 1           ; Times that the editor was asked.
       read r1
       bne r1, 0x79, ask       ; The letter y.
       halt
  """

fn set_aside(found: Loop) -> Text {
  registers = found.registers_set_aside.map(register => "r{register}")
  words = found.addresses_set_aside.map(address => "[{address}]")
  high_bits = found.set_aside_in_part.map(partly => match partly.place {
    :register(register) => "the high bits of r{register}"
    :address(address) => "the high bits of [{address}]"
  })

  (registers + words + high_bits).join(", ")
}

fn advice(verdict: Verdict) -> Text {
  match verdict {
    :endless(found) =>
      "kill it. It repeats every {found.period} steps, apart from {set_aside(found)}"
    :waiting(found) => "it's waiting for input, which it looks for every {found.period} steps"
    :undecided => "undecided, so let it run"
    :stopped(:halted) => "it has finished"
    :stopped(:bad_address(address)) => "it crashed, as there's no word at {address}"
    :stopped(:no_instruction(pc)) => "it crashed, as there's no instruction {pc}"
  }
}

fn look_at(name: Str, edit job: Job) {
  verdict = job.watch(1_000_000)
  Console.print("{name}, after {job.steps.with_commas()} steps: {advice(verdict)}.")
}

fn main() {
  memory = List.filled(256, u32(0))
  var slow = Job.new(witness.assemble(catalog), memory)
  var stuck = Job.new(witness.assemble(almanac), memory)
  var polling = Job.new(witness.assemble(newsletter), memory)
  look_at("Catalog", edit slow)
  look_at("Almanac", edit stuck)
  look_at("Newsletter", edit polling)

  Console.print("An hour later, the editor says yes.")
  polling.feed("y")
  look_at("Catalog", edit slow)
  look_at("Newsletter", edit polling)
}
