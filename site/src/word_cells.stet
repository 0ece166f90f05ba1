// What's in the cells of the word list's table.
import ../../src/earlier_names { EarlierNames }
import ../../src/word_list { Cell, ListedNote }
import ./earlier_name_lines { AskedAs }
import ./spellings { Chips }

pub view MeaningCell(id: Str, gloss: Str, earlier: EarlierNames) {
  <div class="meaning">
    <a class="gloss" href="/words/{id}">{gloss}</a>
    <AskedAs earlier={earlier} meaning_id={id}/>
  </div>
}

pub view VillageCell(cell: Cell, words: [Text]) {
  if cell.differs_from_previous { <span class="sr-only">"Changes to "</span> }
  <span class="cell" class.changes={cell.differs_from_previous}>
    if cell.forms.is_empty() {
      <span class="no-answer" role="img" aria-label="No answer">"–"</span>
    } else {
      <Chips forms={cell.forms} words={words}/>
    }
  </span>
}

pub view FoundNotes(notes: [ListedNote]) {
  for found in notes {
    <div class="found-note">
      <div class="spelling" lang="gsw">{found.spelling}</div>
      <p>{found.note}</p>
    </div>
  }
}
