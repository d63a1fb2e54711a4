// What a visitor sees in place of any screen that needs an account.
import icons { Icon }
import ../../share/marks { Mark }
import ./mark_badges { MarkIcon }
import ./sign_in { SignInForm }

const pictured_marks: List<List<Mark>> = [
  [:passed],
  [:passed, :untested],
  [:disputed, :passed, :passed],
  [:passed, :untested, :failed, :passed],
]

pub view Welcome() {
  <main class="welcome">
    <div class="stack">
      <h1><Icon name={icons.flask_conical}/>"Additive Mixing Chart"</h1>
      <p class="muted">
        "The crew's record of which additives get along. Check a mix pair by pair, and see what nobody has tested yet."
      </p>
      <div class="picture wide-only" aria-hidden="true">
        for i, row in pictured_marks key i {
          <div>
            for j, mark in row key j {
              <span class="toned {mark.name}"><MarkIcon mark={mark}/>{mark.label}</span>
            }
          </div>
        }
      </div>
    </div>
    <SignInForm/>
  </main>
}
