// The dialog that every form is in, with its buttons and its reason for refusing.
import widgets/dialog

// Why a form was refused, in words for whoever filled it in.
pub data Mistake { advice: Text }

// The button that sent a form. Enter counts as `:accept`.
pub type Button = accept | alternative

// `accept` and `alternative` label the buttons. If `send` fails, its advice shows until a field is
// edited.
pub view FormDialog(
  title: Str,
  accept: Str,
  alternative: Str? = none,
  send: later nonblocking fn(Button) fails Mistake,
  on.close,
  children: view(),
) {
  var advice = ""

  fn attempt(button: Button) {
    send(button) catch mistake { @advice = mistake.advice }
  }

  <dialog.Dialog aria-label={title} on.close={on.close()}>
    <h2>{title}</h2>
    <form novalidate on.submit={attempt(:accept)} on.input={@advice = ""}>
      children()
      if not @advice.is_empty() { <p class="alert danger" role="alert">{@advice}</p> }
      <footer>
        <button type="button" class="ghost" on.click={on.close()}>"Cancel"</button>
        if alternative is some(label) {
          <button type="button" on.click={attempt(:alternative)}>{label}</button>
        }
        <button class="primary">{accept}</button>
      </footer>
    </form>
  </dialog.Dialog>
}
