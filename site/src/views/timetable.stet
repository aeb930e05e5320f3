// The dialog for choosing a class.
import icons { Icon }
import ../art/class_photo { ClassPhoto }
import ../going { open_surprise }
import ../making
import ../rules/catalogue { ClassId }
import ../rules/intake { Level }
import ../saved
import ./notice { Notice }
import ./stars { StarRow }

pub view Timetable(current: ClassId?, on.close) {
  live classes = ClassId.timetable()

  <Notice title="Timetable" on.close={on.close()}>
    <div class="lead">
      <p class="total">"{saved.progress.total_stars()} of {@classes.size * 3} stars"</p>
      <button
        class="primary"
        on.click={
          making.open_maker()
          on.close()
        }
      >
        <Icon name={icons.plus}/>"Make a class"
      </button>
    </div>
    <ol class="classes">
      for id in @classes key id.code() {
        <li><ClassLink id={id} is_current={current == id} on.follow={on.close()}/></li>
      }
    </ol>
    <h3>"Surprise classes"</h3>
    <div class="surprises">
      for level in Level.all {
        <button
          aria-label={level.title}
          on.click={
            open_surprise(level)
            on.close()
          }
        >
          <strong>{level.title}</strong>
          <small>"{level.pupils} pupils, {level.vowels.with_noun("vowel", "vowels")} each"</small>
        </button>
      }
    </div>
  </Notice>
}

view ClassLink(id: ClassId, is_current: Bool, on.follow) {
  live found = id.period()

  period = @found else return
  stars = saved.progress.stars(id)

  <a href="?class={id.code()}" aria-current={if is_current { "page" }} on.click={on.follow()}>
    // The photograph is put right once the class has been.
    <ClassPhoto lab={if stars > 0 { period.lesson.finished } else { period.lesson.start() }}/>
    <strong>"{id.code()}. {period.title}"</strong>
    <span class="score"><StarRow stars={stars}/><small>"par {period.lesson.par()}"</small></span>
  </a>
}
