// What a visitor sees: the idea in one example, beside the form to sign in.
import router
import ./layout { app_name }
import ./sign_in { SignInForm }

pub view Welcome() {
  <main class="welcome">
    <div class="stack">
      <p class="eyebrow">"A workshop for invented languages"</p>
      <h1>{app_name}</h1>
      <p class="lead">
        "You know how your language should sound. Pick the forms that you like, and find the history that leads to them."
      </p>
      <div class="fork">
        <div class="card">
          <p class="formula">"*ken › kin › " <strong>"chin"</strong></p>
          <p class="muted">"First e became i. Then k became ch before i."</p>
        </div>
        <div class="card">
          <p class="formula">"*ken › " <strong>"kin"</strong></p>
          <p class="muted">"The other way round, the i came too late for k."</p>
        </div>
      </div>
    </div>
    <div class="stack">
      if router.segments().first() == "join" {
        <p class="alert">
          "You've been invited to help with a language. Sign in or create an account to see it."
        </p>
      }
      <SignInForm/>
    </div>
  </main>
}
