// What a partner will repeat, with each instruction listed once beside its rows.
import ../knitting/script { Script }
import ../knitting/work { Instruction }
import ../words

pub view ScriptList(script: Script) {
  <section class="script">
    <h2>
      if script.is_mirrored { "Mirrored from " } else { "Repeated from " } {script.original}
    </h2>
    <ul>
      for instruction, rows in rows_by_instruction(script) key instruction {
        <li class="clause">
          <div>
            <strong>{instruction.name}</strong>
            <span>{words.describe(instruction.work)}</span>
            <small>"On {words.row_list(rows)}"</small>
          </div>
        </li>
      }
      <li class="clause">"The script ends with row {script.rows.size}."</li>
    </ul>
  </section>
}

fn rows_by_instruction(script: Script) -> Map<Instruction, List<Int>> {
  var rows = Map<Instruction, List<Int>>()
  for index, instructions in script.rows {
    for instruction in instructions { rows.get_or_insert(instruction, []).push(index + 1) }
  }

  rows
}
