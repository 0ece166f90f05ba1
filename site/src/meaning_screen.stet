// One meaning, followed down the valley, with who recorded each answer.
import icons { Icon }
import locale
import ../../src/account
import ../../src/answers { Question }
import ../../src/meanings { Wording }
import ../../src/word_list { SourcedForm, Stop }
import ./answer_forms { RecordDialog }
import ./layout { Shell }
import ./spellings { Chips }

view MeaningScreen(id: Text) at "/words/{id}" in Shell {
  live me = await Server.account.me()
  live meaning = await Server.word_list.one(id)
  live words = spellings.words_of(@meaning.stops.flat_map(stop => stop.answers.map(it => it.form)))

  <title>{@meaning.wording.gloss}</title>
  <main class="flow">
    <header>
      <hgroup>
        <h1>
          {@meaning.wording.gloss} <small class="muted" lang="de">
            " {@meaning.wording.german}"
          </small>
        </h1>
        <p>{@meaning.wording.prompt}</p>
      </hgroup>
      if @me.may_edit {
        <a class="button" href="/grouping/{id}">"Group the spellings"</a>
      }
    </header>
    <ol class="river card">
      for stop in @meaning.stops key stop.question.village_id {
        <StopRow stop={stop} wording={@meaning.wording} words={@words} may_record={@me.may_record}/>
      }
    </ol>
  </main>
}

view StopRow(stop: Stop, wording: Wording, words: [Text], may_record: Bool) {
  var is_recording = false

  <li>
    if stop.differs_from_previous { <p class="change">"The word changes"</p> }
    <div class="stop">
      <h2>{stop.question.village}</h2>
      <div class="answers">
        if stop.answers.is_empty() { <p class="no-answer">"No answer yet"</p> }
        for sourced in stop.answers key sourced.answer.id {
          <AnswerLine sourced={sourced} question={stop.question} words={words}/>
        }
      </div>
      if may_record {
        <button
          class="ghost small"
          aria-label="Record in {stop.question.village}"
          on.click={@is_recording = true}
        >
          <Icon name={icons.plus}/>"Record"
        </button>
      }
    </div>
    if @is_recording {
      <RecordDialog question={stop.question} wording={wording} on.close={@is_recording = false}/>
    }
  </li>
}

view AnswerLine(sourced: SourcedForm, question: Question, words: [Text]) {
  live answer = sourced.answer

  <div class="answer">
    <div><Chips forms={[sourced.form]} words={words}/></div>
    <div>
      <p class="source">
        if sourced.form.word is some(word) { "Grouped as {word}" } else { "Not grouped yet" }
        " · recorded by {@answer.author}, {locale.moment_date(@answer.recorded_at)}"
      </p>
      if @answer.asked != question {
        <p class="warning">"Asked as “{@answer.asked.gloss}” in {@answer.asked.village}"</p>
      }
      if not @answer.heard.note.is_empty() { <p class="note">{@answer.heard.note}</p> }
    </div>
  </div>
}
