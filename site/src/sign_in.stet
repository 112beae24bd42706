// Signing in and joining. Either one loads the page afresh, at the same address.
import calls
import ../../src/account
import ./layout { Field }

pub view SignInCard(starts_new: Bool) {
  var is_new = starts_new

  <div class="card stack sign-in">
    <div class="segmented" role="group" aria-label="Account">
      <button aria-pressed={@is_new} on.click={@is_new = true}>"I'm new"</button>
      <button aria-pressed={not @is_new} on.click={@is_new = false}>"I have an account"</button>
    </div>
    if @is_new { <JoinForm/> } else { <SignInForm/> }
  </div>
}

view SignInForm() {
  <form on.submit={await Server.account.sign_in(form)}>
    <Field label="Name" name="name" required autocomplete="username"/>
    <Field
      label="Password"
      name="password"
      type="password"
      required
      autocomplete="current-password"
    />
    <button class="primary">"Sign in"</button>
  </form>
}

view JoinForm() {
  action join(name: account.UserName, password: Text) {
    skip if running

    await Server.account.join(name, password) catch error {
      if error.kind is :uncertain {
        fail calls.invalid("Your account may have been created. Try signing in.")
      }

      if error.code == "taken" {
        fail calls.invalid("Someone has that name. Try adding an initial.", field: "name")
      }

      if error.code == "bad-name" {
        fail calls.invalid("A name can't have a slash or an invisible character.", field: "name")
      }

      fail error
    }
  }

  <form on.submit={join(form)}>
    <Field label="Name" name="name" required autocomplete="username"/>
    <Field label="Password" name="password" type="password" required autocomplete="new-password"/>
    <button class="primary">"Create my account"</button>
    <small class="muted">"We don't ask for an email, so a lost password can't be reset."</small>
  </form>
}

// For a session that ends while a screen is open. The same member signs in with no reload.
pub view SignInAgain() {
  // Escape does nothing, since there's no screen to go back to.
  <dialog aria-label="Sign in again" class="sign-in-again" on.cancel={}>
    <SignInCard starts_new={false}/>

    // This follows the form so that it doesn't get the focus, where a typed space would press it.
    <div class="row">
      <p>"Your session has ended."</p>
      <button class="end" on.click={Nav.reload()}>"Continue as a visitor"</button>
    </div>
  </dialog>
}
