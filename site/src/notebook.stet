// The painter's notebook, which shows what's wanted.
import ./crowned_head { CrownedHead }
import ./motion
import ./play
import ./riverbank { Crown }
import ./sharing { CopyLink }
import ./species { Perch }
import ./words

pub view RequestCard() {
  live forecast = play.game.bank.blink(motion.leader).after.crown

  <section class="request" aria-label="The request">
    <header>
      <h2>
        if play.commission.id is :numbered(number) { <small>"No. {number} "</small> }
        {play.commission.title}
      </h2>
      <CopyLink class="ghost stacked" commission={play.commission} on.mousedown.prevent={}/>
    </header>
    <p class="advice">{play.commission.advice}</p>
    <div class="sketches">
      <Sketch class="wanted" caption="Wanted" crown={play.game.request.wanted}/>
      if not play.game.is_won() {
        <Sketch
          class="forecast"
          class.winning={@forecast == play.game.request.wanted}
          caption="If you blink now"
          crown={@forecast}
        />
      }
    </div>
    <Tally/>
  </section>
}

view Sketch(caption: Str, crown: Crown, ...figure) {
  <figure ...>
    <CrownedHead crown={crown} role="img" aria-label="{caption}: {words.colors(crown)}"/>
    <figcaption>{caption}</figcaption>
  </figure>
}

view Tally() {
  live matched = Perch.all.count(perch => play.game.is_matched(perch))

  <dl class="tally">
    <div><dt>"In place"</dt><dd>"{@matched} of {Perch.all.size}"</dd></div>
    <div><dt>"Blinks"</dt><dd>"{play.game.blinks()}"</dd></div>
    <div><dt>"Par"</dt><dd>"{play.game.request.par()}"</dd></div>
  </dl>
}
