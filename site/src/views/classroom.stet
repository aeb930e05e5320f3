// One class being played.
import ../going { open_class_after }
import ../rules/catalogue { ClassId }
import ../rules/game { Move }
import ../rules/term { Period }
import ../saved
import ./board { Board }
import ./machine { Machine }
import ./report { Report }
import ./tape { Tape }

pub view Classroom(id: ClassId, period: Period) {
  var game = saved.progress.resume(id, period.lesson)
  var shows_report = false

  fn play(move: Move) {
    before = (@game.lab.swaps, @game.had_help)
    @game.play(move)
    @shows_report = false
    if (@game.lab.swaps, @game.had_help) != before { saved.record(id, @game) }
  }

  // The last swap gets time to play out before the report covers it.
  task dismiss_class {
    run while @game.lab.is_solved()

    await sleep(1500ms)
    @shows_report = true
  }

  <main class="classroom">
    <Board game={@game} on.pick={play(:pick(value))}/>
    <div class="bench">
      <Machine game={@game} tip={period.tip} on.move={play(value)} on.next={open_class_after(id)}/>
      <Tape game={@game}/>
    </div>
  </main>
  if @shows_report {
    <Report
      game={@game}
      on.next={open_class_after(id)}
      on.again={play(:start_again)}
      on.close={@shows_report = false}
    />
  }
}
