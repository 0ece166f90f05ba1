// Renaming a word, and merging it into another.
import calls
import icons { Icon }
import widgets/menus
import ../../share/words { Grouping, Headword }
import ./layout { Field, FormDialog, SaveOrCancel }

pub view WordMenu(
  word: Str,
  grouped: Grouping,
  headwords: [Headword],
  on.rename: Headword,
  on.merge: Headword,
) {
  var is_renaming = false

  fn rename(name: Headword) {
    if words.word_named(grouped, name) is some(other) and other != word {
      fail calls.invalid("Another word has that name. To make them one, merge them.", field: "name")
    }

    if name != word { on.rename(name) }
    @is_renaming = false
  }

  <menus.Menu class="ghost icon" aria-label="Change the word {word}">
    view label() { <Icon name={icons.ellipsis}/> }
    <menus.MenuItem on.click={@is_renaming = true}>"Rename"</menus.MenuItem>
    for other in headwords if other != word {
      <menus.MenuItem on.click={on.merge(other)}>"Merge into {other}"</menus.MenuItem>
    }
  </menus.Menu>
  if @is_renaming {
    <FormDialog label="Rename the word" on.close={@is_renaming = false}>
      // allow(unchecked-edit): the board closes this form if someone else renames its word.
      <form data-never-store="" on.submit={rename(form)}>
        <h2>"Rename the word"</h2>
        <Field label="Name" name="name" value={word} required autofocus autocomplete="off"/>
        <SaveOrCancel on.cancel={@is_renaming = false}/>
      </form>
    </FormDialog>
  }
}
