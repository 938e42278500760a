// A button that shows a butterfly, and opens a list of the six species.
import widgets/menus
import ./butterfly { Butterfly }
import ./species { Species }

// The children are any options that go before the six.
pub view SpeciesPicker(
  name: Str,
  chosen: Species?,
  angle: F64 = 0.0,
  on.pick: Species,
  children: view(),
) {
  <menus.Select class="picker" aria-label={name} popup_label={name} popup_class="species">
    view label() {
      if chosen is some(species) {
        <Specimen species={species} angle={angle}/>
        <span class="sr-only">{species.title}</span>
      } else {
        <small>"Any"</small>
      }
    }
    children()
    for species in Species.all {
      <menus.Option selected={species == chosen} on.click={on.pick(species)}>
        <Specimen species={species}/>{species.title}
      </menus.Option>
    }
  </menus.Select>
}

view Specimen(species: Species, angle: F64 = 0.0) {
  <svg viewBox="-56 -56 112 112" aria-hidden="true">
    <g transform="rotate({angle})"><Butterfly species={species}/></g>
  </svg>
}
