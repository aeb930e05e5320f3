// One body: a photograph, the word that it answers to, and a name tag.
import ../art/looks { Looks }
import ../art/portrait { Figure, Portrait }
import ../art/vowel { Expression }
import ../rules/game { Game }
import ../rules/lab { Lab, Refusal }
import ../rules/roll { Seat }
import ../rules/spelling { frame_of }
import ../rules/standing { Outlook }
import ../rules/words { clue_of }
import ../saved
import ./letters { Letters }

// A body is vacant while its new vowels are on their way.
pub view Card(game: Game, seat: Seat, is_vacant: Bool, on.pick) {
  live lab = game.lab
  live word = @lab.words[seat]
  live is_pupil = @lab.roll.is_pupil(seat)
  live outlook = if game.picked is some(picked) {
    standing.outlook(@lab, seat, picked)
  } else {
    none
  }

  <button
    id="seat-{seat}"
    class="body plain"
    class.is-home={@lab.is_home(seat)}
    class.is-vacant={is_vacant}
    class.is-hinted={game.hint is some(pair) and pair.has(seat)}
    class.is-refused={@outlook is some(:refuses(_))}
    aria-label="{if @is_pupil { "Pupil" } else { "Teacher" }} {@word}"
    aria-describedby="outlook-{seat} tag-{seat} fits-{seat}"
    aria-pressed={game.picked == seat}
    on.click={on.pick()}
  >
    <span class="photo">
      <Portrait
        looks={Looks.of(@lab.roll, seat)}
        expression={Expression.of(@word)}
        has_goggles={@lab.drafted.has(seat)}
      />
      <Stamps lab={@lab} seat={seat}/>
    </span>
    <span class="word" style.--letters={@word.size}><Letters text={@word}/></span>
    <NameTag lab={@lab} seat={seat} shows_name={not @is_pupil or saved.settings.shows_names}/>
    <span class="foot">
      <span class="fits" id="fits-{seat}">
        <small>"fits"</small>
        for vowels in standing.fitting_vowels(@lab, seat) { <Letters text={vowels}/> }
      </span>
      if @outlook is some(outlook) { <Forecast seat={seat} outlook={outlook}/> }
    </span>
  </button>
}

view NameTag(lab: Lab, seat: Seat, shows_name: Bool) {
  live name = lab.roll.names()[seat]

  <span class="tag" id="tag-{seat}">
    <span class="name">
      if lab.is_home(seat) {
        "✓ I'm {@name}"
      } else {
        "Really {if shows_name { @name } else { frame_of(@name) }}"
      }
    </span>
    <span class="clue">{clue_of(@name) else ""}</span>
  </span>
}

// A crossed-out likeness of everyone that this body can't swap with again.
view Stamps(lab: Lab, seat: Seat) {
  <span class="stamps">
    for partner in standing.past_partners(lab, seat) {
      <svg class="stamp" viewBox="10 0 100 100" data-seat={partner} aria-hidden="true">
        <Figure looks={Looks.of(lab.roll, partner)}/>
        <path d="M22 88L98 12" stroke="#c92a2a" stroke-width="7"/>
      </svg>
    }
  </span>
}

// What would happen if this body were picked second.
view Forecast(seat: Seat, outlook: Outlook) {
  <span class="forecast" id="outlook-{seat}">
    match outlook {
      :takes(mine, theirs) => {
        <Letters text={theirs}/>
        " + "
        <Letters text={mine}/>
      }
      :refuses(refusal) => "{in_brief(refusal)}"
    }
  </span>
}

fn in_brief(refusal: Refusal) -> Text {
  match refusal {
    :both_pupils => "Both pupils"
    :already_swapped => "Already swapped"
    :no_goggles => "Too few goggles"
    :uneven => "Too few vowels"
    :same_vowels => "Same vowels"
    :unlisted(word) => "{word} isn't listed"
  }
}
