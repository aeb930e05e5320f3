import ./rules/term
import ./views/classroom { Classroom }

view Page() {
  <div class="school light"><Classroom period={term.periods[0]}/></div>
}
