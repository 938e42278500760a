// A button that shows a butterfly, and opens a list of the six species.
import widgets/menus
import ./butterfly { Butterfly }
import ./species { Species }

pub view SpeciesPicker(name: Str, chosen: Species, angle: F64 = 0.0, on.pick: Species) {
  <menus.Select
    class="picker"
    aria-label={name}
    popup_label={name}
    popup_class="species"
  >
    view label() {
      <Specimen species={chosen} angle={angle}/>
      <span class="sr-only">{chosen.title}</span>
    }
    for species in Species.all {
      <menus.Option selected={species == chosen} on.click={on.pick(species)}>
        <Specimen species={species}/>{species.title}
      </menus.Option>
    }
  </menus.Select>
}

view Specimen(species: Species, angle: F64 = 0.0) {
  <svg viewBox="-56 -56 112 112" aria-hidden="true">
    <g transform="rotate({angle})"><Butterfly species={species}/></g>
  </svg>
}
