import ./art/looks { Looks }
import ./art/portrait { Portrait }
import ./art/vowel { Expression }
import ./rules/term

view Page() {
  live lab = term.periods[9].lesson.start()

  <main class="row">
    for seat, word in @lab.words key seat {
      <figure style.width="14rem">
        <Portrait looks={Looks.of(@lab.roll, seat)} expression={Expression.of(word)}/>
        <figcaption>{word}</figcaption>
      </figure>
    }
  </main>
}
