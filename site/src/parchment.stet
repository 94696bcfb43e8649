// A dialog on parchment, with a heading and a button to close it.
import icons { Icon }
import widgets/dialog { Dialog }

pub view Parchment(heading: Str, on.close, children: view()) {
  <Dialog class="parchment" aria-label={heading} on.close={on.close()}>
    <header>
      <h2>{heading}</h2>
      <button class="ghost icon" aria-label="Close" on.click={on.close()}>
        <Icon name={icons.x}/>
      </button>
    </header>
    children()
  </Dialog>
}
