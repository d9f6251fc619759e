// The ways to keep a sheet.
import icons { Icon }
import ../saving

pub view Keepsake() {
  <div class="keepsake">
    <button class="primary" disabled={saving.save_png.running} on.click={saving.save_png()}>
      <Icon name={icons.download}/>"Save PNG"
    </button>
    <button aria-label="Save SVG" on.click={saving.save_svg()}>"SVG"</button>
  </div>
}
