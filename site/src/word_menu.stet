// Renaming a word, and merging it into another.
import calls
import icons { Icon }
import widgets/menus
import ../../share/naming
import ../../share/words { Grouping, Headword }
import ./layout { Field, FormDialog, SaveOrCancel }

pub view WordMenu(word: Str, headwords: [Headword], on.rename, on.merge: Headword) {
  <menus.Menu class="ghost icon" aria-label="Change the word {word}">
    view label() { <Icon name={icons.ellipsis}/> }
    <menus.MenuItem on.click={on.rename()}>"Rename"</menus.MenuItem>
    for other in headwords if other != word {
      <menus.MenuItem on.click={on.merge(other)}>"Merge into {other}"</menus.MenuItem>
    }
  </menus.Menu>
}

pub view RenameWordDialog(word: Str, grouped: Grouping, on.rename: Headword, on.close) {
  fn rename(name: Headword) {
    if not grouped.any((_, headword) => headword == word) {
      fail calls.invalid("Someone else has just renamed or regrouped that word.")
    }

    if name == word { return on.close() }
    if naming.is_blank(name) {
      fail calls.invalid("Name the word. That name is blank.", field: "name")
    }

    if words.is_taken(grouped, name, except: word) {
      fail calls.invalid("Another word has that name. To make them one, merge them.", field: "name")
    }

    on.rename(name)
    on.close()
  }

  <FormDialog label="Rename the word" on.close={on.close()}>
    // allow(unchecked-edit): `rename` refuses if someone else has renamed the word.
    <form data-never-store="" on.submit={rename(form)}>
      <h2>"Rename the word"</h2>
      <Field label="Name" name="name" value={word} required autofocus autocomplete="off"/>
      <SaveOrCancel on.cancel={on.close()}/>
    </form>
  </FormDialog>
}
