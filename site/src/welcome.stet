// What a visitor sees, at any address.
import router
import ./rules { ColorKey, Steps }
import ./sign_in { SignInCard }

pub view Welcome() {
  <main class="welcome">
    <hgroup>
      <h1>
        <span class="tint-pink tinted">"Pink, "</span>
        <span class="tint-purple tinted">"Purple"</span>
        " or "
        <span class="tint-green tinted">"Green"</span>
      </h1>
      <p>"Nobody knows what's in their own jar. Find the friend who cancels you out."</p>
    </hgroup>
    <div class="door stack">
      if router.segments().first() == "games" {
        <p class="alert primary">"You've been invited to a game. Sign in to take your seat."</p>
      }
      <SignInCard starts_new={true}/>
    </div>
    <section class="stack" aria-label="How to play">
      <ColorKey/>
      <Steps/>
    </section>
  </main>
}
