// The blackboard, with a row of pupils and a row of teachers.
import ../art/portrait { Goggles }
import ../rules/game { Game }
import ../rules/lab { Pair }
import ../rules/roll { Seat }
import ./card { Card }
import ./chalk { ChalkFlask, ChalkNotes }

pub view Board(game: Game, flying: Pair?, on.pick: Seat) {
  live roll = game.lab.roll
  live columns = max(@roll.pupils.size, @roll.teachers.size)

  <div
    class="board"
    class.is-solved={game.lab.is_solved()}
    class.is-crowded={@columns > 3}
    style.--columns={@columns}
  >
    <ChalkNotes/>
    <div class="rows">
      <section aria-labelledby="pupils">
        <header>
          <h3 id="pupils">"Pupils"</h3>
          <p>"can never swap with each other"</p>
        </header>
        <Row game={game} flying={flying} from={0} to={@roll.pupils.size} on.pick={on.pick(value)}/>
      </section>
      <section aria-labelledby="teachers">
        <header>
          <h3 id="teachers">"Teachers"</h3>
          <SpareGoggles count={@roll.goggles - game.lab.drafted.size}/>
        </header>
        <Row
          game={game}
          flying={flying}
          from={@roll.pupils.size}
          to={game.lab.words.size}
          on.pick={on.pick(value)}
        />
      </section>
    </div>
    <ChalkFlask/>
  </div>
}

view Row(game: Game, flying: Pair?, from: Seat, to: Seat, on.pick: Seat) {
  <ul>
    for seat in from..to {
      <li style.--seat={seat}>
        <Card
          game={game}
          seat={seat}
          is_vacant={flying is some(pair) and pair.has(seat)}
          on.pick={on.pick(seat)}
        />
      </li>
    }
  </ul>
}

view SpareGoggles(count: Int) {
  <p class="spare">
    if count == 0 { "no goggles left" } else { "goggles for {count} more" }
    for _pair in 0..count {
      <svg viewBox="32 18 56 19" aria-hidden="true"><Goggles/></svg>
    }
  </p>
}
