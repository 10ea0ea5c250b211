import icons { Icon }
import widgets/toasts

pub view CopyButton(text: Str, children: view(), ...button) {
  <button on.click={copy_text(text)} ...><Icon name={icons.clipboard}/>children()</button>
}

action copy_text(text: Text) {
  skip if running

  if await Clipboard.write(text) {
    toasts.show("Copied.", kind: :success, duration: 2s)
  } else {
    toasts.show("This browser wouldn’t copy it.", kind: :error)
  }
}
