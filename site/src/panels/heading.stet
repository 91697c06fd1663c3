// A dialog's title, with a button to close it.
import icons { Icon }

pub view Heading(title: Str, on.close) {
  <div class="heading">
    <h2>{title}</h2>
    <button class="ghost icon" aria-label="Close" on.click={on.close()}>
      <Icon name={icons.x}/>
    </button>
  </div>
}
