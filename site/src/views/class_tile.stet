// A link to one class in the Timetable.
import ../art/class_photo { ClassPhoto }
import ../rules/catalogue { ClassId }
import ../rules/roll { Roll }
import ./stars { StarRow }

pub view ClassTile(
  id: ClassId,
  title: Str,
  roll: Roll?,
  par: Int,
  stars: Int,
  is_current: Bool,
  on.follow,
) {
  <a href="?class={id.code()}" aria-current={if is_current { "page" }} on.click={on.follow()}>
    // The photograph is put right once the class has been.
    if roll is some(class) {
      <ClassPhoto roll={class} words={if stars > 0 { class.names() } else { class.first_words() }}/>
    }
    <strong dir="auto">{title}</strong>
    <span class="score"><StarRow stars={stars}/><small>"par {par}"</small></span>
  </a>
}
