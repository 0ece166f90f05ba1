// One meaning, followed down the valley, with who recorded each answer.
import calls
import icons { Icon }
import locale
import ../../src/account { Me }
import ../../src/answers { SetAside, ShownAnswer }
import ../../src/asides
import ../../src/compare { Form }
import ../../src/rows { Question, Wording }
import ../../src/word_list { SourcedForm, Stop }
import ./answer_forms { RecordDialog, SetAsideDialog }
import ./layout { Shell }
import ./spellings { Chips, PlainChip, SetAsideNote }

view MeaningScreen(id: Text) at "/words/{id}" in Shell {
  live me = await Server.account.me()
  live meaning = await Server.word_list.one(id)
  live words = spellings.words_of(@meaning.stops.flat_map(counted_forms))

  // The dialog is kept here, so that it stays open if its answer is withdrawn.
  var setting_aside: ShownAnswer? = none

  <title>{@meaning.wording.gloss}</title>
  <main class="flow">
    <header>
      <hgroup>
        <h1>
          {@meaning.wording.gloss} <small class="muted" lang="de">
            " {@meaning.wording.german}"
          </small>
        </h1>
        <p>{@meaning.wording.prompt}</p>
      </hgroup>
      if @me.may_edit {
        <a class="button" href="/grouping/{id}">"Group the spellings"</a>
      }
    </header>
    <ol class="river card">
      for stop in @meaning.stops key stop.question.village_id {
        <StopRow
          stop={stop}
          wording={@meaning.wording}
          words={@words}
          me={@me}
          on.set_aside={@setting_aside = value}
        />
      }
    </ol>
  </main>
  if @setting_aside is some(answer) {
    <SetAsideDialog answer={answer} on.close={@setting_aside = none}/>
  }
}

fn counted_forms(stop: Stop) -> List<Form> {
  stop.answers.filter(it => it.answer.set_aside is none).map(it => it.form)
}

view StopRow(stop: Stop, wording: Wording, words: [Text], me: Me, on.set_aside: ShownAnswer) {
  var is_recording = false

  <li>
    if stop.differs_from_previous { <p class="change">"The word changes"</p> }
    <div class="stop">
      <h2>{stop.question.village}</h2>
      <div class="answers">
        if stop.answers.is_empty() {
          <p class="no-answer">"No answer yet"</p>
        } else if counted_forms(stop).is_empty() {
          <p class="no-answer">"No answer counts"</p>
        }
        for sourced in stop.answers key sourced.answer.id {
          <AnswerLine
            sourced={sourced}
            question={stop.question}
            words={words}
            may_edit={me.may_edit}
            on.set_aside={on.set_aside(sourced.answer)}
          />
        }
      </div>
      if me.may_record {
        <button
          class="ghost small"
          aria-label="Record in {stop.question.village}"
          on.click={@is_recording = true}
        >
          <Icon name={icons.plus}/>"Record"
        </button>
      }
    </div>
    if @is_recording {
      <RecordDialog question={stop.question} wording={wording} on.close={@is_recording = false}/>
    }
  </li>
}

view AnswerLine(
  sourced: SourcedForm,
  question: Question,
  words: [Text],
  may_edit: Bool,
  on.set_aside,
) {
  live answer = sourced.answer
  live label = "{@answer.heard.spelling} in {question.village}"

  <div class="answer" class.set-aside={@answer.set_aside is not none}>
    <div>
      if @answer.set_aside is none {
        <Chips forms={[sourced.form]} words={words}/>
      } else {
        <PlainChip form={sourced.form}/>
      }
    </div>
    <div>
      <p class="source">
        if sourced.form.word is some(word) { "Grouped as {word}" } else { "Not grouped yet" }
        " · recorded by {@answer.author}, {locale.moment_date(@answer.recorded_at)}"
      </p>
      if @answer.asked != question {
        <p class="warning">"Asked as “{@answer.asked.gloss}” in {@answer.asked.village}"</p>
      }
      if not @answer.heard.note.is_empty() { <p class="note">{@answer.heard.note}</p> }
      if @answer.set_aside is some(decision) {
        <p><SetAsideNote decision={decision}/></p>
        if may_edit { <BringBackButton decision={decision} label={@label}/> }
      } else if may_edit {
        <button class="link" aria-label="Set aside {@label}" on.click={on.set_aside()}>
          "Set aside"
        </button>
      }
    </div>
  </div>
}

view BringBackButton(decision: SetAside, label: Str) {
  live deciding = calls.deciding_on(decision)

  <button
    class="link"
    aria-label="Bring back {label}"
    on.click={await Server.asides.bring_back(@deciding.seen)}
  >
    "Bring back"
  </button>
}
