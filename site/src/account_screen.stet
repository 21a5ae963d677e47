// A user's own account.
import editing { Draft }
import ../../src/account
import ../../src/signatures
import ./layout { Field, Shell }

view AccountScreen() at "/account" in Shell {
  live me = await Server.account.me()
  var is_changed = false

  <title>"Your account"</title>
  <main class="flow narrow">
    <header>
      <h1>"Your account"</h1>
      <a href="/questions">"Questions you've asked"</a>
    </header>
    if @me.is_agent { <SignatureForm saved={@me.signature}/> }
    <form
      class="card"
      on.submit={
        @is_changed = false
        await Server.account.change_password(form)
        form.reset()
        @is_changed = true
      }
    >
      <Field
        label="Current password"
        name="old_password"
        type="password"
        required
        autocomplete="current-password"
      />
      <Field
        label="New password"
        name="new_password"
        type="password"
        required
        autocomplete="new-password"
      />
      <button class="primary">"Change password"</button>
      <p role="status">
        if @is_changed { "Your password has been changed." }
      </p>
    </form>
  </main>
}

view SignatureForm(saved: Text) {
  var draft = Draft.of(saved)
  var is_saved = false

  <form
    class="card"
    edits={edit @draft}
    key="signature"
    on.submit={
      @is_saved = false
      await Server.signatures.save(form)
      @is_saved = true
    }
  >
    <div>
      <label>
        "Signature"
        <textarea
          aria-describedby="signature-hint"
          value={edit @draft}
          on.input={@is_saved = false}
        ></textarea>
      </label>
      <small id="signature-hint" class="muted">
        "Up to 200 characters, to go under each of your replies."
      </small>
    </div>
    <button class="primary">"Save signature"</button>
    <p role="status">
      if @is_saved {
        "Your signature has been {if saved == "" { "removed" } else { "saved" }}."
      }
    </p>
  </form>
}
