// The two ways in which a finished plan leaves the page.
import icons { Icon }
import widgets/toasts
import ./notice_wording
import ./workspace

// A page test can't see the browser's print dialog, so it puts a fake in this port's place.
pub port Printer {
  print()
}

pub data BrowserPrinter {}

pub BrowserPrinter is Printer {
  fn print(self) {
    claim Window.print.calls.size == 1

    Window.print()
  }
}

action copy_notice() {
  skip if running

  text = notice_wording.as_text(workspace.typed, workspace.current) else return
  if await Clipboard.write(text) {
    toasts.show("The notice is copied, ready to paste into an email.", kind: :success)
  } else {
    toasts.show("This browser wouldn't copy the notice.", kind: :error)
  }
}

pub view IssueButtons() {
  is_unfit = not workspace.current.is_fit_to_issue()

  <button aria-label="Copy notice" disabled={is_unfit} on.click={copy_notice()}>
    <Icon name={icons.clipboard_copy}/>
    <span class="wide-only">"Copy notice"</span>
  </button>
  <button class="primary" aria-label="Print plan" disabled={is_unfit} on.click={Printer.print()}>
    <Icon name={icons.printer}/>
    <span class="wide-only">"Print plan"</span>
  </button>
}
