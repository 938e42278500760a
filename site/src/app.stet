// A game in which a turtle blinks to arrange the butterflies on its head.
import ./controls { Controls }
import ./field_guide { FieldGuide }
import ./notebook { RequestCard }
import ./painting { PortraitDialog }
import ./play
import ./stage { Stage }

view Page() {
  <main class="game light">
    <header class="masthead">
      <h1>"A Crown of Butterflies"</h1>
    </header>
    <RequestCard/>
    <Stage/>
    <Controls/>
    <FieldGuide/>
    match play.overlay {
      :portrait(portrait) => <PortraitDialog portrait={portrait}/>
      none => {}
    }
  </main>
}
