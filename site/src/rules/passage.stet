// A voyage, together with the traces that it leaves.
import ./contract { Contract }
import ./logbook { Event, Logbook }
import ./shape { Shape }
import ./tug { Helm }
import ./vector { Vector, toward }
import ./voyage { Voyage }

const wake_minutes = 100

// A patch of the tug's wake, which spreads to either side as it gets older.
pub data Wash { place: Vector, abeam: Vector, strength: F64 }

// `last_shape` is the berg as it was last seen afloat, and `wake` has its oldest wash first.
pub type Passage {
  pub readonly voyage: Voyage,
  pub readonly logbook: Logbook,
  pub readonly last_shape: Shape,
  pub readonly wake: List<Wash> = [],
}

pub fn Passage.new(contract: Contract) -> Passage {
  voyage = Voyage(contract)
  Passage { logbook: Logbook(voyage), last_shape: voyage.ice.shape, voyage }
}

// Lets a minute pass, and returns what happened in it.
pub fn Passage.advance(edit self, helm: Helm) -> List<Event> {
  // The page's minute is one of the voyage's, so a warning can't go by any faster.
  claim @voyage.minutes
    == old @voyage.minutes + (if old @voyage.status == :underway { 1 } else { 0 })

  // It's sailed under the helm that's given, just as a trial's minute is.
  claim before Voyage.advance(voyage, given) {
    identical(voyage, old @voyage) and identical(given, helm)
  }

  claim Voyage.advance.calls.size <= 1

  if @voyage.status != :underway { return [] }

  before = copy @voyage
  @voyage.advance(helm)
  if @voyage.status == :underway { @last_shape = @voyage.ice.shape }

  tug = @voyage.tow.tug
  @wake.push(Wash {
    place: tug.position,
    abeam: toward(tug.heading).sideways(),
    strength: helm.power,
  })

  if @wake.size > wake_minutes { _ = @wake.remove(0) }
  @logbook.record(before, @voyage)
}

pub fn Passage.cast_off(edit self) -> List<Event> {
  before = copy @voyage
  @voyage.cast_off()
  @logbook.record(before, @voyage)
}
