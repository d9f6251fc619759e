// The ways to keep a sheet.
import icons { Icon }
import ../saving
import ../sharing
import ../studio
import ../titles

pub view Keepsake() {
  <div class="keepsake">
    <input
      aria-label="Title"
      placeholder="Give it a title"
      maxlength={titles.longest}
      value={studio.title}
      on.input={studio.rename(value)}
    />
    <button class="primary" disabled={saving.save_png.running} on.click={saving.save_png()}>
      <Icon name={icons.download}/>"Save PNG"
    </button>
    <button aria-label="Save SVG" on.click={saving.save_svg()}>"SVG"</button>
    <button on.click={sharing.copy_link()}><Icon name={icons.link}/>"Copy link"</button>
  </div>
}
