import ./commissions { commissions }
import ./layout { Orbit }
import ./stage { Stage }

const start = commissions()[11].request.start

view Page() {
  <main class="game">
    <div class="stage">
      <Stage bank={start} orbit={Orbit { size: start.flock.size }} light={:dawn}/>
    </div>
  </main>
}
