import ./decisions { DisposalList, Ledger, Signing }
import ./helpers { ashby, chain_of, date }
import ./records { Hold, Town }

const today = date("2027-01-07")

fn signed_list(number: Size, on: Str, files: [File]) -> DisposalList {
  entries = files.map(file => Entry.of(file))
  DisposalList { number, written: date(on), files: entries, state: :signed(date(on)) }
}

test "the record has each file's number, title and series, and the list that was signed for it" {
  town = ashby("Ashby,P-1,Elm,p;C,,2001-01-01,2001-01-01,,\nAshby,C-1,,C,,2001-01-01,,,")
  withdrawn = DisposalList { ..signed_list(1, "2020-01-01", town.files), state: :withdrawn(today) }
  lists = [
    withdrawn,
    signed_list(2, "2021-01-01", town.files[1..]),
    signed_list(3, "2022-01-01", town.files[..1]),
  ]
  review = Review.new(town, Ledger { lists }, today)
  expect certify(review, signed_off_files(review), 4, "Shredded", "Al") == Certificate {
    town: "Ashby",
    number: 4,
    on: today,
    method: "Shredded",
    witness: "Al",
    files: [
      DestroyedFile {
        entry: Entry { key: "p-1", title: "Elm" },
        id: "P-1",
        series: ["P", "C"],
        signing: Signing { on: date("2022-01-01"), list: 3 },
      },
      DestroyedFile {
        entry: Entry { key: "c-1", title: "" },
        id: "C-1",
        series: ["C"],
        signing: Signing { on: date("2021-01-01"), list: 2 },
      },
    ],
  }
}

type Fate = unsigned | signed | held | destroyed | destroyed_and_held

fn review_of(fates: [Fate], is_ring: Bool) -> Review {
  var files = chain_of(fates.size, is_ring), ledger = Ledger {}
  for at, fate in fates {
    file = File { ..files[at], needs: [] }
    if fate is not :unsigned { ledger.lists.push(signed_list(at + 1, "2020-01-01", [file])) }
    if fate is :destroyed | :destroyed_and_held {
      alone = Review.new(Frozen.of(Town { name: "Ashby", files: [file] }), ledger, today)
      ledger.certificates.push(certify(alone, signed_off_files(alone), at + 1, "Fire", "Al"))
    }

    if fate is :held | :destroyed_and_held {
      files[at].holds.push(Frozen.of(Hold { reason: "Audit" }))
    }
  }

  Review.new(Frozen.of(Town { name: "Ashby", files }), ledger, today)
}

test "a file goes with its town if nothing behind it is kept, and alone if all of that is gone" {
  fates = [each(Fate.all), each(Fate.all), each(Fate.all)]
  is_ring = each(false, true)
  review = review_of(fates, is_ring)
  for at, fate in fates {
    behind = [0, 1, 2].filter(other => other < at or (is_ring and other > at))
    is_clear = behind.all(other => fates[other] is :signed | :destroyed)
    expect signed_off_files(review).has(at) == (fate is :signed and is_clear)
    expect kept_files(review).has("{at}") == (fate is :held or (fate is :signed and not is_clear))

    remaining = behind.filter(other => fates[other] is :unsigned | :signed | :held)
    if remaining_needer(review, at) is some(other) {
      expect remaining.has(other)
    } else {
      expect remaining.is_empty()
    }
  }
}

test "a file that needs itself doesn't wait for itself" {
  expect remaining_needer(review_of([:signed], is_ring: true), 0) is none
}
