// The address names the crown, so that it can be sent to a friend.
import router
import ./commissions { CrownId }
import ./design { Design, tidy_title, usual_title }
import ./riverbank { spelling }

pub const highest_number = 1_000_000_000

pub type Link = bare | numbered(Int) | studio(Design, title: Text) | malformed

pub fn opened() -> Link {
  (from, flock, to) = (router.query("from"), router.query("flock"), router.query("to"))
  if from is none and flock is none and to is none {
    number = router.query("crown")?.to_int() else return :bare
    return if 1 <= number <= highest_number { :numbered(number) } else { :bare }
  }

  design = Design.read(from else "", flock else "", to else "") else return :malformed
  :studio(design, tidy_title(router.query("title") else ""))
}

pub fn address(id: CrownId, title: Str) -> Href {
  match id {
    :numbered(number) => "?crown={number}"
    :studio(design) => {
      (from, flock) = (spelling(design.start.crown), spelling(design.start.flock))
      to = spelling(design.wanted)
      if title == usual_title { return "?from={from}&flock={flock}&to={to}" }
      "?from={from}&flock={flock}&to={to}&title={title}"
    }
  }
}
