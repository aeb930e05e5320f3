import icons { Drawing, Icon }
import widgets/tooltips
import ../rules/catalogue { ClassId }
import ../saved
import ./how_to_play { HowToPlay }
import ./letters { Letters }
import ./timetable { Timetable }
import ./word_list { WordList }

pub type Sheet = timetable | words | help

// The children are the tools that only this screen has.
pub view TopBar(id: ClassId?, title: Str, edit open: Sheet?, children: view()) {
  <header class="bar">
    <h1 aria-label="Back in the Wrong Body"><Letters text="BACK IN THE WRONG BODY"/></h1>
    <h2 dir="auto">
      if id is some(:timetabled(number)) { "{number}. {title}" } else { "{title}" }
    </h2>
    <div class="tools">
      children()
      <Tool label="Timetable" icon={icons.calendar_days} on.click={@open = :timetable}/>
      <Tool
        label="Names"
        icon={icons.tag}
        data-tip="Show the answer to each name tag's clue"
        aria-pressed={saved.settings.shows_names}
        on.click={saved.toggle_names()}
      />
      <Tool
        label="Mute"
        icon={if saved.settings.has_sound { icons.volume_2 } else { icons.volume_x }}
        aria-pressed={not saved.settings.has_sound}
        on.click={saved.toggle_sound()}
      />
      <Tool label="Words" icon={icons.book_open} on.click={@open = :words}/>
      <Tool label="Rules" icon={icons.circle_question_mark} on.click={@open = :help}/>
    </div>
  </header>
  <tooltips.Tooltips/>
  match @open {
    some(:timetable) => <Timetable current={id} on.close={@open = none}/>
    some(:words) => <WordList on.close={@open = none}/>
    some(:help) => <HowToPlay on.close={@open = none}/>
    none => {}
  }
}

pub view Tool(label: Str, icon: Drawing, ...button) {
  <button class="ghost" ...><Icon name={icon}/>{label}</button>
}
