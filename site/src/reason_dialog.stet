// Asks an organizer for their reason before something is done to a runner.
import widgets/dialog
import ../../src/state { Reason }

// `children` says who will see the reason. If `on.confirm` fails, the dialog stays and says why.
pub view ReasonDialog(
  label: Str,
  question: Str,
  example: Str,
  verb: Str,
  children: view(),
  on.confirm: Reason,
  on.close,
) {
  fn confirm(reason: Reason) {
    await on.confirm(reason)
    await on.close()
  }

  <dialog.Dialog aria-label={label} on.close={on.close()}>
    <form on.submit={await confirm(form)}>
      <h2>{question}</h2>
      <label>
        "Reason"
        <input name="reason" aria-label="Reason" placeholder={example} required autofocus/>
        <small>children()</small>
      </label>
      <footer>
        <button type="button" on.click={on.close()}>"Cancel"</button>
        <button class="danger">{verb}</button>
      </footer>
    </form>
  </dialog.Dialog>
}
