// What's in the maker, and which kept class Keep replaces. A new class and an edit of a kept one
// each have a form of their own.
import ./design { Design, Sleeper }
import ./home_made { HomeMade }
import ./shelf { Shelf }

const blank = HomeMade {
  design: Design { pupils: [Sleeper {}, Sleeper {}], teachers: [""], goggles: 1 },
}

pub type Form = making | editing

// Where the player is. A trial is a game that an edit's Play opened. It has that edit's mark, since
// the same class may be open for another reason elsewhere in the browser's history.
pub type Place = form(Form) | trial(mark: Text) | elsewhere

// An edit that's under way. Keeping what's typed would replace the original.
pub data Revision { original: Design, typed: HomeMade, mark: Text }

pub type Drafts {
  pub readonly new_class: HomeMade = blank,
  // The new class has been kept, and not touched since.
  is_kept: Bool = false,
  revision: Revision? = none,
}
  // A new class is nowhere else, so it stays until it's typed over, cleared or kept. Those three
  // have claims of their own.
  claim every method except [write, clear, note_kept] { @spares(old self) }

spec fn Drafts.spares(self, was: Drafts) -> Bool {
  was.is_kept or was.new_class == blank or (@new_class == was.new_class and not @is_kept)
}

pub fn Drafts.new() -> Drafts { Drafts {} }

// An edit counts only in its form and in its own trial.
pub fn Drafts.revision_at(self, place: Place) -> Revision? {
  revision = try @revision
  if place == :form(:editing) or place == :trial(revision.mark) { revision } else { none }
}

// The kept class that goes if this one is kept here.
pub fn Drafts.replaced_by(self, class: HomeMade, place: Place) -> Design? {
  claim if @revision is some(revision)
      and revision.typed.tidied() == class
      and (place == :form(:editing) or place == :trial(revision.mark)) {
    result == revision.original
  } else {
    result is none
  }

  revision = try @revision_at(place)
  if revision.typed.tidied() == class { revision.original } else { none }
}

pub fn Drafts.write(edit self, form: Form, typed: HomeMade) {
  claim if form == :making { @new_class == typed and not @is_kept } else { @spares(old self) }

  if form == :making {
    @new_class = typed
    @is_kept = false
  } else if edit @revision is some(revision) {
    revision.typed = typed
  }
}

pub fn Drafts.clear(edit self, form: Form) {
  claim if form == :making { @new_class == blank } else { @spares(old self) and @revision is none }

  @write(form, blank)
  if form == :editing { @end_edit() }
}

// Any edit is given up, and a new class that's safe on the shelf makes way for the next.
pub fn Drafts.move_on(edit self, shelf: Shelf) {
  if @is_kept and shelf.classes.has(@new_class.design.tidied()) { @clear(:making) }
  @revision = none
}

pub fn Drafts.begin_edit(edit self, class: HomeMade, mark: Text, shelf: Shelf) {
  @move_on(shelf)
  @revision = Revision { original: class.design, typed: class, mark }
}

// For an edit that has nothing left to replace. It goes on as a new class, unless one is waiting.
pub fn Drafts.end_edit(edit self) {
  claim @revision is none

  revision = @revision.take() else return
  if @is_kept or @new_class == blank { @write(:making, revision.typed) }
}

// An edit that has been kept goes on, with the result as its original. But if it has turned into
// another class that was on the shelf, it ends, since the player never chose to edit that one.
pub fn Drafts.note_kept(edit self, class: HomeMade, place: Place, was_on_shelf: Bool) {
  spec was = old self
  spec replaced = was.replaced_by(class, place)
  spec ends_edit = was_on_shelf and replaced is some(original) and original != class.design
  claim if replaced is none {
    @revision == was.revision
  } else {
    @revision?.original == if ends_edit { none } else { some(class.design) }
  }

  // A new class that's waiting stays, and keeping another class doesn't count as keeping it.
  claim if ends_edit and (was.is_kept or was.new_class == blank) {
    @new_class.tidied() == class and @is_kept
  } else {
    @new_class == was.new_class and @is_kept == (was.is_kept or class == @new_class.tidied())
  }

  if @replaced_by(class, place) is some(original) {
    if was_on_shelf and original != class.design {
      @end_edit()
    } else if edit @revision is some(revision) {
      revision.original = class.design
    }
  }

  if class == @new_class.tidied() { @is_kept = true }
}
