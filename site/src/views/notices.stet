// What the page says about links, and about a game that it can't keep.
import widgets/dialog
import widgets/toasts
import /site/src/sharing

pub view Notices() {
  <toasts.ToastList/>
  if sharing.uncopied is some(link) {
    <dialog.Dialog class="by-hand" aria-label="Copy the link" on.close={sharing.dismiss()}>
      <label>
        "This browser wouldn't copy the link, so select it and copy it yourself."
        <textarea readonly value={link}></textarea>
      </label>
      <button on.click={sharing.dismiss()}>"Done"</button>
    </dialog.Dialog>
  }
}
