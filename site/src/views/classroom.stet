// One class being played.
import icons
import page { Window }
import widgets/shortcuts
import ../going
import ../keys
import ../making
import ../rules/attempts
import ../rules/catalogue { ClassId }
import ../rules/game { Game, Move }
import ../rules/lab { Pair }
import ../rules/rescue_offers { RescueOffers }
import ../rules/term { Period }
import ../saved
import ../sharing
import ../sound
import ./board { Board }
import ./flight { Flight, flight_time }
import ./machine { Machine }
import ./report { Report }
import ./tape { Tape }
import ./top_bar { Sheet, Tool, TopBar }

// This is outside the view, since an offer outlasts the classroom.
var offers = RescueOffers()

pub view Classroom(id: ClassId, period: Period) {
  var game = attempts.resume(saved.attempt_at(id), period.lesson)
  var flying: Pair? = none
  var shows_report = false
  var sheet: Sheet? = none
  var listener = shortcuts.Listener()
  live offers_rescue = @offers.is_offered(id.key(), @game)

  fn play(move: Move) {
    before = @game
    @game.play(move)
    @shows_report = false
    has_moved = @game.lab.swaps != before.lab.swaps
    if has_moved or @game.had_help != before.had_help { saved.record(id, @game) }
    if has_moved { show_move() }
    if saved.settings.has_sound and @game != before { sound.announce(@game) }
  }

  // Reaching down the tape can scroll the machine's answer out of sight, and it may be a refusal.
  fn cross_out(pair: Pair) {
    play(:cross_out(pair))
    Window.scroll_into_view("screen")
  }

  fn go_on() {
    if going.class_after(id) is some(next) { return going.open(next) }
    @shows_report = false
    @sheet = :timetable
  }

  task follow_other_tabs {
    restart on saved.progress, saved.shelf

    if attempts.newer_game(saved.attempt_at(id), @game) is some(newer) {
      @game = newer
      @flying = none
      @shows_report = false
    }
  }

  task follow_rescue_offer {
    restart on @game

    @offers.follow(id.key(), @game)
  }

  action show_move() {
    restart if running

    @flying = if @game.news is :swapped(pair) { pair } else { none }
    await sleep(flight_time)
    @flying = none
  }

  // The last swap gets time to play out before the report covers it.
  task dismiss_class {
    run while @game.lab.is_solved()

    await sleep(1500ms)

    // Next leaves any other classroom, which stops this task. But no class follows a home-made one,
    // so there it opens the Timetable, and the report mustn't cover that.
    is_choosing_next = id is :made(_) and @sheet == :timetable
    @shows_report = not is_choosing_next
  }

  <title>"{period.title} · Back in the Wrong Body"</title>
  <div
    class="school light"
    on.keydown={if @listener.press(event, keys.commands) is some(move) { play(move) }}
  >
    <TopBar id={copy id} title={period.title} open={edit @sheet}>
      if id is :made(class) {
        <Tool label="Keep" icon={icons.bookmark} on.click={making.keep(class, period.lesson)}/>
        <Tool label="Copy link" icon={icons.link} on.click={sharing.copy_link(class)}/>
      }
    </TopBar>
    <main class="classroom">
      <Board game={@game} flying={@flying} on.pick={play(:pick(value))}/>
      <div class="bench">
        <Machine
          game={@game}
          tip={period.tip}
          offers_rescue={@offers_rescue}
          on.move={play(value)}
          on.next={go_on()}
        />
        <Tape game={@game} on.cross_out={cross_out(value)}/>
      </div>
      if @flying is some(pair) {
        <Flight key={@game.lab.swaps.size} lab={@game.lab} pair={pair}/>
      }
    </main>
  </div>
  if @shows_report {
    <Report
      game={@game}
      on.next={go_on()}
      on.again={play(:start_again)}
      on.close={@shows_report = false}
    />
  }
}
