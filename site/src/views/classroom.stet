// One class being played.
import ../rules/game { Game }
import ../rules/term { Period }
import ./board { Board }
import ./machine { Machine }
import ./tape { Tape }

pub view Classroom(period: Period) {
  var game = Game(period.lesson)

  <main class="classroom">
    <Board game={@game} on.pick={@game.play(:pick(value))}/>
    <div class="bench">
      <Machine game={@game} tip={period.tip} on.move={@game.play(value)}/>
      <Tape game={@game}/>
    </div>
  </main>
}
