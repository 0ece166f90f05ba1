import ../../src/compare { Form }

// The words that these forms belong to, each once, in the order in which they first come.
pub fn words_of(forms: [Form]) -> List<Text> {
  var words = List<Text>()
  for form in forms {
    if form.word is some(word) and not words.has(word) { words.push(word) }
  }

  words
}

// What one village says for a meaning.
pub view Spellings(forms: [Form]) {
  <span class="spellings">
    if forms.is_empty() { <span class="no-answer">"no answer"</span> }
    for index, form in forms key form.spelling {
      if index > 0 { ", " }
      if form.word is some(word) {
        <span class="spelling" lang="gsw" data-tip="Grouped as {word}">{form.spelling}</span>
      } else {
        <span class="spelling ungrouped" lang="gsw" data-tip="Not grouped yet">
          "({form.spelling})"
        </span>
      }
    }
  </span>
}
