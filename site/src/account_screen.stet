// A user's own account.
import drafts
import ../../src/account
import ./layout { Field, Shell }

view AccountScreen() at "/account" in Shell {
  live name = await Server.account.my_name()

  <title>"Your account"</title>
  <main class="flow narrow">
    <header>
      <hgroup><h1>"Your account"</h1><p>"You play as {@name}."</p></hgroup>
      <button on.click={sign_out()}>"Sign out"</button>
    </header>
    <PasswordForm/>
  </main>
}

// A half-typed whisper mustn't stay on a shared device. The site's `erase_unsent_at_sign_out` would
// see to that, but would also lose it at a reload once a session has ended.
fn sign_out() {
  for draft in copy drafts.all { drafts.discard(draft) }
  Server.sign_out("/")
}

view PasswordForm() {
  var is_changed = false

  <form
    class="card"
    on.submit={
      @is_changed = false
      await Server.account.change_password(form)
      form.reset()
      @is_changed = true
    }
  >
    <Field
      label="Current password"
      name="old_password"
      type="password"
      required
      autocomplete="current-password"
    />
    <Field
      label="New password"
      name="new_password"
      type="password"
      required
      autocomplete="new-password"
    />
    <button class="primary">"Change password"</button>
    <p role="status">
      if @is_changed { "Your password has been changed." }
    </p>
  </form>
}
