// The dialog that shows the built-in list, without its clues.
import ../rules/spelling { Word }
import ../rules/words { families }
import ./notice { Notice }

pub view WordList(on.close) {
  var search = ""
  live found = matching_families(@search)

  <Notice title="Word list" on.close={on.close()}>
    <label>
      "Find a word"
      <input type="search" autocomplete="off" autofocus value={edit @search}/>
    </label>
    <div class="found" tabindex="0" role="region" aria-label="Words">
      if @found.is_empty() {
        <p role="status">"The machine doesn't know any such word."</p>
      }
      <ul>
        for family in @found key family[0] { <li>{family.join(" ")}</li> }
      </ul>
    </div>
  </Notice>
}

fn matching_families(search: Str) -> List<List<Word>> {
  wanted = search.trim().upper_ascii()
  families.values().filter(family => family.any(word => word.contains(wanted))).sorted()
}
