// A game in which a turtle blinks to arrange the butterflies on its head.
import icons { Icon }
import ./controls { Controls }
import ./field_guide { FieldGuide }
import ./gallery { AlbumDialog }
import ./notebook { RequestCard }
import ./painting { PortraitDialog }
import ./play
import ./stage { Stage }

view Page() {
  <main class="game light">
    <header class="masthead">
      <h1>"A Crown of Butterflies"</h1>
      <nav on.mousedown.prevent={}>
        <button class="ghost" on.click={play.show(:album)}><Icon name={icons.images}/>"Album"</button>
      </nav>
    </header>
    <RequestCard/>
    <Stage/>
    <Controls/>
    <FieldGuide/>
    match play.overlay {
      :portrait(portrait) => <PortraitDialog portrait={portrait}/>
      :album => <AlbumDialog/>
      none => {}
    }
  </main>
}
