// What's in the maker. A new class and an edit of a kept one each have a form of their own.
import ./design { Design, Sleeper }
import ./home_made { HomeMade }
import ./shelf { Shelf }

const blank = HomeMade {
  design: Design { pupils: [Sleeper {}, Sleeper {}], teachers: [""], goggles: 1 },
}

pub type Form = making | editing

// Keeping what's typed would replace the original.
pub data Revision { original: Design, typed: HomeMade }

pub type Drafts {
  pub readonly new_class: HomeMade = blank,
  // The new class has been kept, and not touched since.
  is_kept: Bool = false,
  pub readonly revision: Revision? = none,
}
  // A new class is nowhere else, so it stays until it's typed over, cleared or kept. Those three
  // have claims of their own.
  claim every method except [write, clear, note_kept] { @spares(old self) }

spec fn Drafts.spares(self, was: Drafts) -> Bool {
  was.is_kept or was.new_class == blank or (@new_class == was.new_class and not @is_kept)
}

pub fn Drafts.new() -> Drafts { Drafts {} }

pub fn Drafts.write(edit self, form: Form, typed: HomeMade) {
  claim if form == :making { @new_class == typed and not @is_kept } else { @spares(old self) }

  if form == :making {
    @new_class = typed
    @is_kept = false
  } else if edit @revision is some(revision) {
    revision.typed = typed
  }
}

pub fn Drafts.clear(edit self, form: Form) {
  claim if form == :making { @new_class == blank } else { @spares(old self) and @revision is none }

  @write(form, blank)
  if form == :editing { @end_edit() }
}

// Any edit is given up, and a new class that's safe on the shelf makes way for the next.
pub fn Drafts.move_on(edit self, shelf: Shelf) {
  if @is_kept and shelf.classes.has(@new_class.design.tidied()) { @clear(:making) }
  @revision = none
}

pub fn Drafts.begin_edit(edit self, class: HomeMade, shelf: Shelf) {
  @move_on(shelf)
  @revision = Revision { original: class.design, typed: class }
}

// For an edit that has nothing left to replace. It goes on as a new class, unless one is waiting.
pub fn Drafts.end_edit(edit self) {
  claim @revision is none

  revision = @revision.take() else return
  if @is_kept or @new_class == blank { @write(:making, revision.typed) }
}

// For an edit that has been kept, and so is its own original.
pub fn Drafts.go_on_editing(edit self, kept: Design) {
  if edit @revision is some(revision) { revision.original = kept }
}

pub fn Drafts.note_kept(edit self, class: HomeMade) {
  claim @new_class == old @new_class
  claim @is_kept == (old @is_kept or class == @new_class.tidied())

  if class == @new_class.tidied() { @is_kept = true }
}
