// What the tests share to set up an office in the folder "office", and to see what it has saved.
import io
import ./decisions { Ledger }
import ./helpers { date, three_files, write_ash, write_sample }
import ./office { Offer, Office, Place, Scope }

pub fn open_folder(today: Str = "2027-03-01") -> Office { Office.open("office", date(today)) }

// Returns the mistakes that stop a fresh start.
pub fn mistakes_at_start(today: Str = "2027-03-01") -> List<Text> {
  _ = open_folder(today) catch mistakes { return mistakes.lines }
  []
}

// Finds one of the first town's files.
pub fn place_of(office: Office, id: Str) -> Place {
  at = office.reviews[0].town.files.find_where(file => file.id == id) else panic("it has {id}")
  Place { town: 0, at }
}

pub fn open_sample(approved: [Str] = []) -> Office {
  write_sample()
  var office = open_folder()
  for id in approved { office.decide(place_of(office, id), :approve) }
  office
}

// Puts a hold on one of the sample's files in Ashby.
pub fn add_hold(id: Str) {
  io.append_lines("office/holds.csv", "Ashby,{id},,Lawsuit,\n")
}

// Writes Ashby's list, and returns the keys of its files.
pub fn listed(edit office: Office) -> List<Text> {
  list = office.write_list("Ashby") else return []
  list.files.map(entry => entry.key)
}

// Ash's list 1 has all three of these files, and waits for its signature.
pub fn with_three_listed(rows: Str = three_files) -> Office {
  write_ash(rows)
  var office = open_folder()
  for at in 0..3 { office.decide(Place { town: 0, at }, :approve) }
  expect office.write_list("Ash")?.files.size == 3
  office
}

pub fn with_three_signed(rows: Str = three_files) -> Office {
  var office = with_three_listed(rows)
  office.sign_list("Ash", 1)
  office
}

// Offers one of Ash's files for destruction, or all that are signed off.
pub fn offer_of(edit office: Office, id: Str? = none) -> Offer {
  scope: Scope = if id is some(one) {
    Scope.of(office.file(place_of(office, one)))
  } else {
    :whole_town
  }

  office.offer_destruction("Ash", scope)
}

pub fn confirm(edit office: Office, offer: Offer) -> Text {
  office.record_destruction(offer, "Shredded", "Town clerk")
}

// Takes both steps, and returns the certificate's path.
pub fn destroy(edit office: Office, id: Str? = none) -> Text {
  offer = offer_of(edit office, id)
  confirm(edit office, offer)
}

pub fn saved_ledger() -> Ledger { open_folder().reviews[0].ledger }

// The files on each certificate that's saved.
pub fn certified() -> List<Text> {
  saved_ledger().certificates.map(each => each.files.map(file => file.id).join(" "))
}

pub fn has_no_record() -> Bool {
  not io.exists("office/certificates") and certified().is_empty()
}

pub fn certificate(number: Int) -> Text { io.read_text("office/certificates/Ash-{number}.txt") }

// The files on the sheet of one of Ash's certificates.
pub fn files_on(number: Int) -> Text {
  certificate(number)
    .lines()
    .filter(line => line.ends_with("(Box)"))
    .filter_map(line => line.words().get(1))
    .join(" ")
}
