// The album, and one portrait seen at full size.
import browser
import icons { Icon }
import widgets/dialog
import widgets/toasts
import ../album
import ../game
import ../links
import ../paint/plate
import ../rules/portrait { Portrait }
import ../words

var is_album_open = false
var on_show: Portrait? = none

pub fn open_album() { @is_album_open = true }
pub fn show(portrait: Portrait) { @on_show = portrait }

pub view Gallery() {
  if @is_album_open { <Album/> }
  if @on_show is some(portrait) { <Framed portrait={portrait} key={portrait.name()}/> }
}

view Album() {
  <dialog.Dialog class="album" aria-label="Album" on.close={@is_album_open = false}>
    <header>
      <h2>"Album"</h2>
      <CloseButton label="Close the album" on.close={@is_album_open = false}/>
    </header>
    if album.is_refused {
      <p class="refused">
        "This browser won't let the album be opened. To see the portraits that you saved before, allow this site's storage and reload the page."
      </p>
    } else if album.unreadable_count == 1 {
      <p class="unreadable">"1 portrait is saved, but this page can't read it."</p>
    } else if album.unreadable_count > 1 {
      <p class="unreadable">
        "{album.unreadable_count} portraits are saved, but this page can't read them."
      </p>
    } else if album.portraits.is_empty() and not album.is_loading {
      <p class="empty">"No portraits yet. Every moon that you send leaves one here."</p>
    }
    <ul tabindex="-1">
      for portrait in album.portraits key portrait.name() {
        <li><Thumbnail portrait={portrait}/></li>
      }
    </ul>
  </dialog.Dialog>
}

view Thumbnail(portrait: Portrait) {
  live census = portrait.census()

  <button class="plain" on.click={show(portrait)}>
    <canvas
      width="480"
      height="320"
      aria-hidden="true"
      on.mount={paint_when_seen(element, portrait)}
    ></canvas>
    <b>{words.caption(@census)}</b>
    <small>
      {portrait.order.title}
      if portrait.order.is_filled_by(@census) { <span class="filled">" · filled"</span> }
    </small>
    if portrait.second is some(second) {
      <small>"{portrait.launch.moon.label}, then {second.moon.label}"</small>
    }
  </button>
}

// Painting every thumbnail of a long album at once takes seconds, and megabytes for each.
fn paint_when_seen(canvas: HTMLCanvasElement, portrait: Portrait) {
  IntersectionObserver(entries => {
    if entries.any(entry => entry.is_intersecting) { plate.paint(canvas, portrait, false) }
  }).observe(canvas)
}

view Framed(portrait: Portrait) {
  live census = portrait.census()

  <dialog.Dialog class="framed" aria-label="Portrait" on.close={@on_show = none}>
    <canvas
      id="portrait"
      width="1800"
      height="1200"
      role="img"
      aria-label="{words.caption(@census)}. {words.tally(@census)}."
      aria-describedby="launches"
      on.mount={plate.paint(element, portrait, true)}
    ></canvas>
    <div class="plate">
      <p>{words.tally(@census)}</p>
      <div id="launches">
        for line in words.launches(portrait.launch, portrait.second) { <p>{line}</p> }
      </div>
    </div>
    <div class="actions">
      <button class="primary" on.click={await download(portrait)}>
        <Icon name={icons.download}/>"Save picture"
      </button>
      <button on.click={await links.copy_link(portrait)}>
        <Icon name={icons.link}/>"Copy link"
      </button>
      <button on.click={reuse(portrait)}><Icon name={icons.orbit}/>"Use this launch"</button>
      <button class="ghost" on.click={discard(portrait)}>
        <Icon name={icons.trash_2}/>"Delete"
      </button>
      <CloseButton label="Close the portrait" on.close={@on_show = none}/>
    </div>
  </dialog.Dialog>
}

view CloseButton(label: Str, on.close) {
  <button class="ghost icon close" aria-label={label} on.click={on.close()}>
    <Icon name={icons.x}/>
  </button>
}

fn download(portrait: Portrait) {
  canvas = document.element("canvas#portrait")
  if await canvas.blob("image/png") is some(picture) {
    Files.download(File([picture], "{portrait.name()}.png", type: "image/png"))
  } else {
    toasts.show("This browser couldn't make the picture.", kind: :error)
  }
}

fn reuse(portrait: Portrait) {
  game.set_up(portrait.order, portrait.launch, portrait.second)
  @on_show = none
  @is_album_open = false
}

fn discard(portrait: Portrait) {
  @on_show = none
  album.discard(portrait)
}
