import icons { Icon }
import ../rules/catalogue { ClassId }
import ./letters { Letters }
import ./timetable { Timetable }

type Sheet = timetable

pub view TopBar(id: ClassId?, title: Str) {
  var open: Sheet? = none

  <header class="bar">
    <h1 aria-label="Back in the Wrong Body"><Letters text="BACK IN THE WRONG BODY"/></h1>
    <h2>{title}</h2>
    <nav aria-label="Game">
      <button on.click={@open = :timetable}><Icon name={icons.calendar_days}/>"Timetable"</button>
    </nav>
  </header>
  if @open == :timetable { <Timetable current={id} on.close={@open = none}/> }
}
