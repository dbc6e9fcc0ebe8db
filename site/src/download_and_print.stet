// The buttons with which a screen is downloaded or printed.
import browser
import icons { Icon }

pub view DownloadAndPrint(on.download) {
  <button class="ghost" aria-label="Download" on.click={on.download()}>
    <Icon name={icons.download}/><span class="wide-only">"Download"</span>
  </button>
  <button class="ghost" aria-label="Print" on.click={Window.print()}>
    <Icon name={icons.printer}/><span class="wide-only">"Print"</span>
  </button>
}
