// What a visitor sees.
import ./sign_in { SignInForm }

pub view Welcome() {
  <main class="welcome">
    <div class="stack">
      <h1>"Where the Tiles Fall"</h1>
      <p class="muted">
        "The plumber's pipes, your fittings and the tiler's grid on one drawing, so that you see the slivers and awkward holes before anything is cut."
      </p>
    </div>
    <SignInForm/>
  </main>
}
