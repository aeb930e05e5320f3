// One word in the maker, with its suggestions and whatever is wrong with it.
import widgets/combobox
import ../rules/design { tidy }
import ../rules/mistakes { Mistake }
import ../rules/spelling { Word }
import ../rules/words { clue_of }
import ./letters { Letters }

// A word is unfinished if it's blank, or on its way to being one of the options.
pub view WordField(
  id: HtmlName,
  label: Str,
  text: Str,
  options: [Word],
  mistake: Mistake?,
  marks_unfinished: Bool,
  hint: Str = "",
  on.input: Text,
) {
  var is_typing = false
  live word = tidy(text)
  live is_unfinished =
    @word.is_empty() or options.any(option => option != @word and option.starts_with(@word))
  live shown = if @is_unfinished
      and not marks_unfinished
      and mistake is not some(:other_vowels(_, _)) {
    none
  } else {
    mistake
  }

  // The list gets out of the way once a word has been typed in full.
  live is_done = @is_typing and not @is_unfinished and options.any(option => option == @word)

  <div class="word-field">
    <label for={id}>{label}</label>
    <combobox.Combobox
      id={id}
      text={text}
      options={if @is_done { [] } else { options }}
      popup_class="suggestions"
      no_options=""
      autocomplete="off"
      autocapitalize="characters"
      spellcheck="false"
      aria-invalid={@shown is not none}
      aria-describedby="{id}-note"
      on.input={
        @is_typing = true
        on.input(value)
      }
      on.blur={@is_typing = false}
      on.pick={on.input(value)}
    >
      view row(option) {
        <Letters text={option}/>
        <small>{clue_of(option) else ""}</small>
      }
    </combobox.Combobox>
    <small id="{id}-note" class.mistake={@shown is not none} aria-live="polite">
      if @shown is some(found) { {explain(@word, found)} } else { {hint} }
    </small>
  </div>
}

fn explain(word: Str, mistake: Mistake) -> Text {
  match mistake {
    :blank => "This needs a word."
    :unlisted => "{word} isn't in the word list."
    :no_clue => "{word} has no clue, so it can't be a name."
    :same_consonants(other) => "{word} has the same consonants as {other}."
    :unchanged => "{word} has to wake as another word."
    :other_consonants(name) => "{word} doesn't have {name}'s consonants."
    :other_vowels(lost, gained) =>
      "Between the pupils, {one(lost)} is lost and {one(gained)} is gained."
  }
}

fn one(vowels: Str) -> Text {
  if vowels.starts_with("U") { "a {vowels}" } else { "an {vowels}" }
}
