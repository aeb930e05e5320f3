// One class being played.
import ../rules/catalogue { ClassId }
import ../rules/game { Move }
import ../rules/term { Period }
import ../saved
import ./board { Board }
import ./machine { Machine }
import ./tape { Tape }

pub view Classroom(id: ClassId, period: Period) {
  var game = saved.progress.resume(id, period.lesson)

  fn play(move: Move) {
    before = (@game.lab.swaps, @game.had_help)
    @game.play(move)
    if (@game.lab.swaps, @game.had_help) != before { saved.record(id, @game) }
  }

  <main class="classroom">
    <Board game={@game} on.pick={play(:pick(value))}/>
    <div class="bench">
      <Machine game={@game} tip={period.tip} on.move={play(value)}/>
      <Tape game={@game}/>
    </div>
  </main>
}
