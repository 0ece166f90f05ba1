// What a visitor sees in place of any screen.
import ./sign_in { SignInForm }

const examples: List<(Text, Text, Text)> = [
  ("butterfly", "Pfifoltra", "Summervogel"),
  ("apple core", "Gröibschi", "Bätzi"),
  ("spring", "Langsi", "Früelig"),
]

pub view Welcome() {
  <main class="welcome">
    <div class="stack">
      <h1>"Where the Words Change"</h1>
      <p class="muted">
        "Walk down a Swiss valley, and everyday things change their names. This word list compares each village with the next, and shows where many words change at once."
      </p>
      <ul>
        for (gloss, upper, lower) in examples key gloss {
          <li>
            <small class="muted">{gloss}</small><i lang="gsw">{upper}</i><i lang="gsw">{lower}</i>
          </li>
        }
      </ul>
    </div>
    <SignInForm/>
  </main>
}
