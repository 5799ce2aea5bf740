// Puts text on the clipboard, and tells her how that went.
import widgets/toasts

// `pronoun` stands for the text if the browser refuses, as in "it" or "them".
pub fn copy_text(text: Text, if_copied: Text, pronoun: Text) {
  if await Clipboard.write(text) {
    toasts.show(if_copied, kind: :success)
  } else {
    toasts.show(
      "This browser wouldn't copy {pronoun}. Select the text and copy it yourself.",
      kind: :error,
    )
  }
}
