import ../../src/answers { SetAside }
import ../../src/compare { Form }

// The words that these forms belong to, each once, in the order in which they first come.
pub fn words_of(forms: [Form]) -> List<Text> {
  var words = List<Text>()
  for form in forms {
    if form.word is some(word) and not words.has(word) { words.push(word) }
  }

  words
}

// What one village says for a meaning.
pub view Spellings(forms: [Form]) {
  <span class="spellings">
    if forms.is_empty() { <span class="no-answer">"no answer"</span> }
    for index, form in forms key form.spelling {
      if index > 0 { ", " }
      <Spelling form={form}/>
    }
  </span>
}

// The same, with each grouped spelling in the color of its word. `words` lists all of the
// meaning's.
pub view Chips(forms: [Form], words: [Text]) {
  <span class="word-chips">
    for index, form in forms key form.spelling {
      if index > 0 { " " }
      if form.word is some(word) and words.find(word) is some(number) {
        <WordChip number={number} word_count={words.size}><Spelling form={form}/></WordChip>
      } else {
        <Spelling form={form}/>
      }
    }
  </span>
}

// A spelling that lines up with the chips, but has no color or number.
pub view PlainChip(form: Form) { <span class="word-chips"><Spelling form={form}/></span> }

// spellings.css has this many colors, which are `.word-0` and so on.
const color_count = 8

// If a meaning has this many words, their colors repeat, so each of them shows its number too.
pub fn needs_numbers(word_count: Int) -> Bool { word_count > color_count }

// `number` is the word's place among its meaning's words, from 0.
pub view WordChip(number: Int, word_count: Int, children: view()) {
  <span class="word-chip word-{number % color_count}">
    children()
    if needs_numbers(word_count) {
      " "
      <span class="word-number" role="img" aria-label="word {number + 1}">"{number + 1}"</span>
    }
  </span>
}

view Spelling(form: Form) {
  if form.word is some(word) {
    <span class="spelling" lang="gsw" data-tip="Grouped as {word}">{form.spelling}</span>
  } else {
    <span class="spelling ungrouped" lang="gsw" data-tip="Not grouped yet">
      "({form.spelling})"
    </span>
  }
}

pub view SetAsideNote(decision: SetAside) {
  <span class="aside-note warning">"Set aside by {decision.by}: {decision.reason}"</span>
}
