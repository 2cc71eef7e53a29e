// All the towns that the officer serves, as they stand today.
import time { Date }
import ./decisions { Ledger }
import ./folder
import ./records { File }
import ./review { Review }

// A file's position: which town, and which of its files.
pub data Place { town: Size, at: Size }

pub type Office { path: Path, pub readonly today: Date, pub readonly reviews: List<Review> }

pub fn Office.open(path: Path, today: Date) -> Office {
  var reviews = List<Review>()
  for town in take folder.load_towns(path) {
    reviews.push(Review.new(Frozen.of(town), Ledger {}, today))
  }

  Office { path, today, reviews }
}

pub fn Office.file(self, place: Place) -> read File { @reviews[place.town].town.files[place.at] }
