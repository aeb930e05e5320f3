// The dialog for choosing a class.
import icons { Icon }
import ../going { open_surprise }
import ../making
import ../rules/catalogue { ClassId }
import ../rules/home_made { HomeMade }
import ../rules/intake { Level }
import ../rules/shelf { Kept, most_kept }
import ../saved
import ./class_tile { ClassTile }
import ./notice { Notice }

pub view Timetable(current: ClassId?, on.close) {
  live classes = ClassId.timetable()

  <Notice title="Timetable" on.close={on.close()}>
    <div class="lead">
      <p class="total">"{saved.progress.total_stars()} of {@classes.size * 3} stars"</p>
      <button
        class="primary"
        on.click={
          making.open_maker()
          on.close()
        }
      >
        <Icon name={icons.plus}/>"Make a class"
      </button>
    </div>
    <ol class="classes">
      for id in @classes key id.code() {
        <li><ClassLink id={id} is_current={current == id} on.follow={on.close()}/></li>
      }
    </ol>
    <h3>"My classes " <small>"{saved.shelf.classes.size} of {most_kept}"</small></h3>
    if saved.shelf.classes.is_empty() {
      <p class="total">"None yet. Make a class, or open a friend's link, and press Keep."</p>
    }
    <ul class="kept" tabindex="-1" aria-label="My classes">
      for design, kept in saved.shelf.classes key design {
        <li>
          <KeptClass
            class={HomeMade { design, title: kept.title }}
            kept={kept}
            current={current}
            on.follow={on.close()}
          />
        </li>
      }
    </ul>
    <h3>"Surprise classes"</h3>
    <div class="surprises">
      for level in Level.all {
        <button
          aria-label={level.title}
          on.click={
            open_surprise(level)
            on.close()
          }
        >
          <strong>{level.title}</strong>
          <small>"{level.pupils} pupils, {level.vowels.with_noun("vowel", "vowels")} each"</small>
        </button>
      }
    </div>
  </Notice>
}

view ClassLink(id: ClassId, is_current: Bool, on.follow) {
  live found = id.period()

  period = @found else return

  <ClassTile
    id={id}
    title="{id.code()}. {period.title}"
    roll={period.lesson.roll()}
    par={period.lesson.par()}
    stars={saved.progress.stars(id)}
    is_current={is_current}
    on.follow={on.follow()}
  />
}

view KeptClass(class: HomeMade, kept: Kept, current: ClassId?, on.follow) {
  <ClassTile
    id={:made(class)}
    title={class.shown_title()}
    roll={class.design.roll()}
    par={kept.par}
    stars={kept.stars}
    is_current={current is some(:made(playing)) and playing.design == class.design}
    on.follow={on.follow()}
  />
  <div class="tools">
    <button
      aria-label="Edit {class.shown_title()}"
      on.click={
        making.open_to_edit(class)
        on.follow()
      }
    >
      "Edit"
    </button>
    <button aria-label="Delete {class.shown_title()}" on.click={making.ask_to_delete(class)}>
      "Delete"
    </button>
  </div>
}
