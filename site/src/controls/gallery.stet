// The studies, each shown as a miniature of its outermost layer.
import ../sheet/ornament { Rosette }
import ../studies
import ../studio

pub view Gallery() {
  <div class="gallery" role="group" aria-label="Studies">
    for study in studies.all {
      <button
        class="plain"
        aria-pressed={studio.courtship == study.courtship}
        on.click={studio.open(study.courtship)}
      >
        <svg viewBox="-470 -470 940 940" fill="none" aria-hidden="true">
          <Rosette courtship={study.courtship} done={study.courtship.dance.petals}/>
        </svg>
        {study.name}
      </button>
    }
  </div>
}
