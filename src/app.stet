// The state of the interface, and what the officer can do with it.
import ./office { Office, Place }
import ./review { Verdict }

pub table Tab | title: Str | if_empty: Str {
  due         | "Due"      | "Nothing is waiting for a decision."
  approved    | "Approved" | "Nothing is approved."
  staying     | "Staying"  | "Nothing is staying."
}

table tab_for(verdict: Verdict) -> Tab {
  :due                    => :due
  :ready or :waits_for(_) => :approved
  :stays                  => :staying
}

pub type Dialog = reasons(Place)

pub type App {
  pub readonly office: Office,
  pub readonly tab: Tab = :due,
  pub readonly rows: List<Place> = [],
  pub selected: Size = 0,
  pub dialog: Dialog? = none,
  counts: Map<Tab, Int> = Map(),
}

pub fn App.new(take office: Office) -> App {
  var app = App { office }
  app.open_tab(:due)
  app
}

pub fn App.count(self, tab: Tab) -> Int { @counts.get(tab) else 0 }

pub fn App.current(self) -> Place? { @rows.get(@selected) }

// Sorts the files into tabs, and returns those of the tab that's open.
fn App.recount(edit self) -> List<Place> {
  var places = List<Place>()
  @counts = Map()
  for town, review in @office.reviews {
    for at, verdict in review.verdicts {
      tab = tab_for(verdict)
      @counts.increment(tab)
      if tab == @tab { places.push(Place { town, at }) }
    }
  }

  places
}

pub fn App.open_tab(edit self, tab: Tab) {
  @tab = tab
  var rows = @recount()
  rows.sort_by_int(place => @office.reviews[place.town].datings[place.at].term.rank())
  (@rows, @selected) = (rows, 0)
}
